import ../planner/helpers as planner_helpers { mended }
import ./helpers { answers_from, handed_out, parade_of, redrawn }

test "a handed-out parade needs no planner" {
  parade = handed_out(parade_of([".Y/G", "/..G/.Y", "..G//Y"]))
  expect next_job(parade, Answers()) is none
  expect rehearsal.playable_show(parade, Answers()) == parade.edition?.show
}

test "forgetting other answers keeps those that a change has fallen back on" {
  var parade = redrawn(handed_out(parade_of(["Y/G", ".Y/.G"])), ["Y/G", "..Y/.G"])
  parade.formations[1].beats = 16
  var answers =
    answers_from(parade, _ => :gave_up, it => if it.room == 5 { mended(it) } else { :gave_up })
  answers.keep_only(matching_links(parade), repairs(parade))
  expect rehearsal.verdicts(parade, answers) == [:accepted(3)]
}
