import json
import ../planner/helpers as planner_helpers { mended }
import ./edition { Edition }
import ./helpers {
  answers_from, dropped, handed_out, parade_of, parade_through, placed, redrawn, reprints,
  verdicts_for,
}
import ./rehearsal { judge }

test "a late change asks for no more than its cards take, though the planner's plan is longer" {
  var parade = parade_through([placed("A21 D20", green: "B20"), placed("B20 C21", green: "D20")], 1)
  expect verdicts_for(parade) == [:late(6)]
  parade.edition = json.decode<Edition>("""
    \{"number":1,"highest":3,"opening":["Y",".G","",".Y"],
    "changes":[\{"formation_id":2,"picture":["",".Y","Y",".G"],"beats":3,"rhythm":\{}}],"cards":[
    \{"number":1,"edition":1,"start":"A21","routes":["FR"]},
    \{"number":2,"edition":1,"start":"D20","routes":["BL"]},
    \{"number":3,"edition":1,"start":"B20","routes":["RR"]}]}
    """)

  expect verdicts_for(parade) == [:late(3)]
  parade.formations[1].beats = 3
  expect verdicts_for(parade) == [:accepted(3)] and reprints(parade) == []
}

type Room = Int where 0 <= it <= 12

// The real planner seldom misses with more beats what it found with fewer, so this one often does.
test "more beats never undo an acceptance, however fickle the planner is" (
  lucky: List<Room>,
  has_dropout: Bool,
) {
  var parade = redrawn(handed_out(parade_of(["Y/G/B", ".Y/.G/.B"])), ["Y/G/B", "..Y/.G/.B"])
  if has_dropout { parade = dropped(parade, 3) }
  var was_accepted = false
  for beats in 1..=16 {
    parade.formations[1].beats = beats
    answers = answers_from(
      parade,
      _ => :gave_up,
      repair => {
        if lucky.any(room => room == repair.room) { mended(repair) } else { :gave_up }
      },
    )

    is_accepted = judge(parade, 0, answers) is :accepted(_)
    expect is_accepted or not was_accepted
    was_accepted = is_accepted
  }
}
