import ./helpers { dropped, handed_out, marks, parade_of, redrawn, show_for, upkeep_for }
import ./jobs
import ./roll { Upkeep }

const nothing_due = Upkeep { reprints: [], withdrawn: [] }

fn trio() -> Parade { handed_out(parade_of(["Y//Y//Y", ".Y//.Y//.Y"])) }

test "a dancer is erased where their card has them, and not where another of their costume is" {
  parade = parade_of(["Y.....Y", "Y/......Y", "/Y/......Y"])
  expect dropped(parade, 1) == parade_of(["Y", "Y", "/Y"])
}

test "the others keep a wait that they no longer need, and don't rely on the planner" {
  parade = dropped(handed_out(parade_of([".Y/G", "/..G/.Y"])), 2)
  expect upkeep_for(parade) == nothing_due and jobs.next_job(parade, Answers()) is none
}

test "a change that was made again with the same cards is recorded too" {
  var parade = handed_out(parade_of([".Y/G", "/..G/.Y"]))
  parade.add_after(1)
  parade.formations[2].beats = 4
  parade.remove(1)
  expect upkeep_for(parade) == nothing_due and upkeep_for(dropped(parade, 2)) == nothing_due
}

test "a dancer whose own card is the only draft leaves nothing to reprint" {
  parade = redrawn(trio(), each(["Y//Y//Y", ".Y//.Y//..Y"], ["Y//Y///Y", ".Y//.Y//.Y"]))
  expect marks(parade)[2] == "3 Draft" and upkeep_for(dropped(parade, 3)) == nothing_due
}

test "a number that was withdrawn goes with the dropout, and neither is given again" {
  parade = dropped(redrawn(trio(), ["Y//Y", ".Y//.Y"]), 2)
  expect upkeep_for(parade) == nothing_due
  expect marks(redrawn(parade, ["Y//Y//Y", ".Y//.Y//.Y"])) == ["1 Edition 1", "4 Draft", "5 Draft"]
}

test "someone else's draft stays listed, and moving them back brings back their card" {
  parade = dropped(redrawn(trio(), ["Y//Y//Y", ".Y//.Y//..Y"]), 1)
  expect upkeep_for(parade) == Upkeep { reprints: [3], withdrawn: [] }
  expect marks(redrawn(parade, ["Y//Y//Y", ".Y//.Y//.Y"]))
    == ["2 Edition 1", "3 Edition 1", "4 Draft"]
}

// Gold goes round green, until there are so few beats that green has to make way.
test "putting the beats back after a dropout brings back the cards that people hold" {
  var parade = redrawn(handed_out(parade_of(["YG///B", "YG///B"])), ["YG///B", ".GY///B"])
  parade.formations[1].beats = 8
  parade = handed_out(parade)
  parade.formations[1].beats = 4
  parade = dropped(parade, 3)
  expect show_for(parade).changes[0].plan.routes[1].arrival() > 0
  parade.formations[1].beats = 8
  expect upkeep_for(parade) == nothing_due
}

test "while someone else has a draft, a withdrawn card stays listed too" {
  parade = dropped(redrawn(trio(), ["Y//Y", ".Y//..Y"]), 1)
  expect upkeep_for(parade) == Upkeep { reprints: [2], withdrawn: [3] }
}

test "of two dancers who have new starts, the one who stays doesn't take the other's number" {
  parade = redrawn(trio(), ["/Y//Y/Y", ".Y//.Y//.Y"])
  expect marks(dropped(parade, 1)) == ["2 Draft", "3 Edition 1"]
  expect marks(dropped(parade, 2)) == ["1 Draft", "3 Edition 1"]
}

test "a newcomer's number isn't used up until it's handed out" {
  parade = redrawn(trio(), ["Y//Y//Y//Y//Y", ".Y//.Y//.Y//.Y//.Y"])
  expect upkeep_for(dropped(parade, 4)) == Upkeep { reprints: [4], withdrawn: [] }
  expect dropped(dropped(parade, 4), 4) == trio()
}

test "the last card's number isn't given to the newcomer who is left" {
  parade = dropped(redrawn(handed_out(parade_of(["Y", ".Y"])), ["Y//Y", ".Y//.Y"]), 1)
  expect upkeep_for(parade) == Upkeep { reprints: [2], withdrawn: [] }
  expect marks(handed_out(parade)) == ["2 Edition 2"]
}
