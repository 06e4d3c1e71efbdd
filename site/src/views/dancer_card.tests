// Dancers who know nothing but their printed cards dance the sample. This uses none of the page's
// rules, so it doesn't share their mistakes.
import test_tabs { open_tab, wait }
import ../rules/picture { Picture }
import ../rules/sample
import ./performers { Performer, after_count, read_cards }

with test_tabs

fn is_standing_in(performers: [Performer], picture: Picture, advance: Int) -> Bool {
  performers.map(one => (one.x - advance, one.y, copy one.costume)).sorted()
    == picture.places()
      .map(place => (Int(place.cell.x), Int(place.cell.y), Text(place.costume.label)))
      .sorted()
}

test "dancers who follow their cards never collide, and make each formation on time" {
  set_time_limit(120s)
  pace = each(1, 3)
  tab = open_tab("/")
  wait(1s)
  tab.type("Pace, at most", "{pace.with_noun("step", "steps")} a beat")
  tab.click("Cards")

  var performers = read_cards(tab), count = 0
  expect performers.all(one => one.signs.size == 56 * pace)
  for i, beat in [0, 12, 28, 44, 56] {
    while count < beat * pace {
      moved = performers.map(one => after_count(one, count))
      expect Set.of(moved.map(one => (one.x, one.y))).size == 77

      // Two who passed through each other would be at the same point halfway.
      halfway =
        List.filled_by(77, n => (performers[n].x + moved[n].x, performers[n].y + moved[n].y))
      expect Set.of(halfway).size == 77
      performers = moved
      count += 1
    }

    expect is_standing_in(performers, sample.parade().formations[i].picture, beat / 4)
  }
}
