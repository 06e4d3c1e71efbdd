import ../planner/helpers as planner_helpers { planned }
import ./helpers { drawn }

fn change_of(from: Str, to: Str, rhythm: Rhythm, allowed: Beats) -> Change {
  Change { plan: planned(drawn(from), drawn(to)), rhythm, allowed }
}

fn way_down_the_avenue(change: Change) -> List<Int> {
  List.filled_by(change.counts() + 1, count => change.spot(0, count).x)
}

test "a dancer who keeps their place still marches" {
  change = change_of("Y", "Y", Rhythm { pace: 1, march_gap: 4 }, 6)
  expect way_down_the_avenue(change) == [0, 1, 1, 1, 1, 2, 2]
}

test "the marching step takes the place of a dancer's own" {
  change = change_of("Y", "....Y", Rhythm { pace: 1, march_gap: 4 }, 7)
  expect way_down_the_avenue(change) == [0, 1, 2, 3, 4, 5, 6, 6]
  expect change.needed() == 6 and change.is_accepted() and change.advance() == 2
}

test "a change that's a beat short isn't accepted, and runs over" {
  rhythm = Rhythm { pace: 2, march_gap: 2 }
  expect change_of("Y", "....Y", rhythm, 3).is_accepted()
  short = change_of("Y", "....Y", rhythm, 2)
  expect not short.is_accepted() and short.beats() == 3
}

expect Rhythm { pace: 1, march_gap: 2 }.beats_for(rhythm.max_steps) <= max_beats
