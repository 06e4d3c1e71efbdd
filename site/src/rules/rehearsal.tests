import json
import ../planner/helpers as planner_helpers { mended }
import ./helpers {
  answers_for, answers_from, dropped, handed_out, parade_of, parade_through, placed, redrawn,
  reprints, verdicts_for,
}

test "each change is judged by itself, and the show stops at a mismatch" {
  parade = parade_of(["Y", "...Y", ".......Y", "YY", ".YY"])
  answers = answers_for(parade)
  expect verdicts(parade, answers) == [
    :accepted(4),
    :late(6),
    :mismatched([Mismatch { costume: :gold, before: 1, after: 2 }]),
    :accepted(2),
  ]
  expect playable_show(parade, answers).changes.size == 2
}

test "each change is played in the beats of the formation that it leads to" {
  var parade = parade_of(["Y", "...Y", ".......Y", "......Y"])
  for index, beats in [99, 7, 5, 3] { parade.formations[index].beats = beats }
  answers = answers_for(parade)
  show = playable_show(parade, answers)
  expect verdicts(parade, answers) == [:accepted(4), :late(6), :accepted(2)]
  expect show.changes.map(change => Int(change.beats())) == [7, 6, 3]
  expect card.printable_changes(show) == 1
}

test "a change that has no plan isn't played" {
  parade = parade_of(["Y", ".Y", "..Y"])
  var answers = Answers()
  answers.record(link_at(parade, 0), :gave_up)
  expect verdicts(parade, answers) == [:stuck, :planning]
  expect playable_show(parade, answers).changes.is_empty()
}

type Room = Int where 0 <= it <= 12

// The real planner seldom misses with more beats what it found with fewer, so this one often does.
test "more beats never undo an acceptance, however fickle the planner is" (
  lucky: List<Room>,
  has_dropout: Bool,
) {
  var parade = redrawn(handed_out(parade_of(["Y/G/B", ".Y/.G/.B"])), ["Y/G/B", "..Y/.G/.B"])
  if has_dropout { parade = dropped(parade, 3) }
  var was_accepted = false
  for beats in 1..=16 {
    parade.formations[1].beats = beats
    answers = answers_from(
      parade,
      _ => :gave_up,
      repair => {
        if lucky.any(room => room == repair.room) { mended(repair) } else { :gave_up }
      },
    )

    is_accepted = judge(parade, 0, answers) is :accepted(_)
    expect is_accepted or not was_accepted
    was_accepted = is_accepted
  }
}

test "forgetting other answers keeps those that a change has fallen back on" {
  var parade = redrawn(handed_out(parade_of(["Y/G", ".Y/.G"])), ["Y/G", "..Y/.G"])
  parade.formations[1].beats = 16
  var answers =
    answers_from(parade, _ => :gave_up, it => if it.room == 5 { mended(it) } else { :gave_up })
  answers.keep_only(matching_links(parade), repairs(parade))
  expect verdicts(parade, answers) == [:accepted(3)]
}

test "a handed-out parade needs no planner" {
  parade = handed_out(parade_of([".Y/G", "/..G/.Y", "..G//Y"]))
  expect next_job(parade, Answers()) is none
  expect playable_show(parade, Answers()) == parade.edition?.show
}

test "a late change asks for no more than its cards take, though the planner's plan is longer" {
  var parade = parade_through([placed("A21 D20", green: "B20"), placed("B20 C21", green: "D20")], 1)
  expect verdicts_for(parade) == [:late(6)]
  parade.edition = json.decode<Edition>("""
    \{"number":1,"highest":3,"opening":["Y",".G","",".Y"],
    "changes":[\{"formation_id":2,"picture":["",".Y","Y",".G"],"beats":3,"rhythm":\{}}],"cards":[
    \{"number":1,"edition":1,"start":"A21","routes":["FR"]},
    \{"number":2,"edition":1,"start":"D20","routes":["BL"]},
    \{"number":3,"edition":1,"start":"B20","routes":["RR"]}]}
    """)

  expect verdicts_for(parade) == [:late(3)]
  parade.formations[1].beats = 3
  expect verdicts_for(parade) == [:accepted(3)] and reprints(parade) == []
}
