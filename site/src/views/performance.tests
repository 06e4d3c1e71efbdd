// Sets the crowd on the stage beside the cards. Both are read off the page, so this doesn't share
// the rules' mistakes.
import test_tabs { BrowserTab, css, open_tab, wait }
import ./performers { Performer, after_count, read_cards }

with test_tabs

// The stage rounds to hundredths of a cell.
const rounding = 0.006

// The sample, at a beat a second. It marches slowly, so that the scenery doesn't come round again.
fn open_slow_sample(pace: Int) -> (BrowserTab, List<Performer>) {
  tab = open_tab("/")
  wait(1s)
  tab.type("Pace, at most", "{pace.with_noun("step", "steps")} a beat")
  tab.type("March forward", "every 8 beats")
  tab.type("Tempo", "60")
  tab.click("Cards")
  performers = read_cards(tab)
  tab.click("Avenue")
  (tab, performers)
}

// Where each dancer is drawn, measured against the paving, which starts 48 cells behind the
// section.
fn on_avenue(tab: BrowserTab) -> List<(F64, F64)> {
  paving = tab.bounding_box(css(".avenue > rect[fill]"))
  cell = paving.height / 13.0
  tab.bounding_boxes(css(".performers .bodice")).map(
    box => (
      (box.x + box.width / 2.0 - paving.x) / cell - 48.0,
      (box.y + box.height / 2.0 - paving.y) / cell - 0.5,
    )
  )
}

fn is_partway(drawn: (F64, F64), from: Performer, to: Performer, stride: F64, slack: F64) -> Bool {
  (drawn.0 - F64(from.x) - F64(to.x - from.x) * stride).abs() <= slack
    and (drawn.1 - F64(from.y) - F64(to.y - from.y) * stride).abs() <= slack
}

test "on every count, everyone on the stage is where their card has taken them" {
  set_time_limit(120s)
  pace = each(1, 3)
  (tab, opening) = open_slow_sample(pace)
  var performers = opening
  expect performers.size == 77 and performers[0].signs.size == 56 * pace
  for count in 0..56 * pace {
    performers = performers.map(one => after_count(one, count))
    tab.type("Place in the show", "{count + 1}")
    crowd = on_avenue(tab)
    expect crowd.size == 77
    for i, one in performers { expect is_partway(crowd[i], one, one, 0.0, rounding) }
  }

  for i, one in performers {
    expect tab.count(css(".performers > .costume-{one.costume.lower_ascii()}:nth-child({i + 1})"))
      == 1
  }
}

test "between counts, everyone is as far through their card's move, and they stay apart" {
  set_time_limit(120s)
  (tab, opening) = open_slow_sample(1)
  tab.set_frame_rate(10)
  tab.click("Play")
  var performers = opening, counts_with_moves = 0
  for count in 0..56 {
    moved = performers.map(one => after_count(one, count))

    // Look once in each beat, at five different points of it in turn.
    pause = 300ms + 100ms * (count % 5)
    wait(pause)
    crowd = on_avenue(tab)
    wait(1s - pause)

    // Whoever is furthest from their last cell shows how much of the step has been taken.
    stride = List
        .filled_by(77, i => gap(crowd[i], (F64(performers[i].x), F64(performers[i].y))))
        .max()
      else 0.0
    if performers.any(one => one.signs[count] is not '○' | '·') {
      expect 0.1 < stride < 0.9
      counts_with_moves += 1
    }

    expect crowd.size == 77
    for i, drawn in crowd {
      expect is_partway(drawn, performers[i], moved[i], stride, 3.0 * rounding)
      expect crowd[..i].all(other => gap(drawn, other) >= 1.0 - 4.0 * rounding)
    }

    performers = moved
  }

  expect counts_with_moves >= 30
}

fn gap(a: (F64, F64), b: (F64, F64)) -> F64 { (a.0 - b.0).abs() + (a.1 - b.1).abs() }
