// Which handed-out routes stand, and what the other dancers do about them.
import json
import ./card
import ./helpers { drawn, handed_out, parade_of, reprints, show_for, verdicts_for }
import ./parade { Parade }

// Gold waits for green to cross, which it wouldn't if it were planned without green.
fn gold_summaries(parade: Parade) -> List<Text> {
  show_for(parade).changes.map(change => card.summary(card.moves(change, 0)))
}

test "a route stands in the change into its own formation, wherever that has gone" {
  var parade = Parade {
    ..parade_of([".Y", "//.Y"]),
    edition: handed_out(parade_of([".Y/G", "/..G/.Y"])).edition,
  }

  parade.add_after(0)
  expect gold_summaries(parade) == ["Keep your place", "wait 1, 2 right"]
  parade.remove(2)
  parade.add_after(1)
  parade.formations[2].picture = drawn("//.Y")
  expect gold_summaries(parade) == ["Keep your place", "2 right"]
}

// Three walls of green make gold walk the length of the section four times.
test "a dancer goes round standing routes, however long that takes within the beats" {
  set_time_limit(120s)
  walls = "/{"G".repeat(20)}//.{"G".repeat(20)}//{"G".repeat(20)}"
  var parade = parade_of(["Y{walls}", "Y{walls}"])
  parade.formations[1].beats = 128
  parade = handed_out(parade)
  parade.formations[1].picture = drawn("{walls}/Y")
  expect verdicts_for(parade) == [:accepted(115)] and reprints(parade) == [1]
  parade = handed_out(parade)
  expect json.decode<Parade>(json.encode(parade)) == parade

  // At this march, no number of beats would hold that walk.
  parade.rhythm.march_gap = 2
  expect verdicts_for(parade) is [:accepted(_)]
  parade.formations[1].beats = 1
  expect verdicts_for(parade) == verdicts_for(Parade { ..parade, edition: none })
}
