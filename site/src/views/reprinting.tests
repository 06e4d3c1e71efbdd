// A card that's printed again has to match those that have been handed out.
import test_tabs { BrowserTab, css, open_tab, role, wait }
import ../helpers { download_file, open_elsewhere, open_text, select }
import ../rules/shapes { Shape }
import ./card_helpers { card_lines }

with test_tabs

// A crowded parade, in which the planner has to throw its dice, and the cards that it gave.
const saved_parade: [u8] = embed "handed_out/parade.json"
const handed_out: [u8] = embed "handed_out/cards.txt"

// Everything that's written on the cards.
fn whole_cards(tab: BrowserTab) -> List<Text> {
  wait(1s)
  tab.click("Cards")
  expect card_lines(tab).join("\n") == handed_out.utf8_lossy().trim()
  tab.texts(css("article"))
}

fn open_saved_parade() -> BrowserTab {
  tab = open_tab("/")
  open_text(tab, saved_parade)
  tab
}

// A file with no edition holds no routes, so it's planned again each time. If a change to the
// planner or to the dancers' numbers fails this, then reprinted cards will collide with those that
// people hold.
test "a file that an earlier version saved gives the cards that it gave then" {
  expect whole_cards(open_saved_parade()).size == 24
}

test "the cards are the same after a reload, and in another browser from the downloaded file" {
  tab = open_saved_parade()
  first = whole_cards(tab)
  tab.reload()
  expect whole_cards(tab) == first
  expect whole_cards(open_elsewhere(download_file(tab).body)) == first
}

// This makes more plans than the page keeps, so some are forgotten and have to be made again.
test "the cards are the same after many edits have been undone" {
  set_time_limit(120s)
  tab = open_saved_parade()
  first = whole_cards(tab)
  tab.click("Avenue")
  for name in ["Bands", "Reversed", "Confetti", "Arrow"] {
    select(tab, name)
    for shape in Shape.all {
      tab.click("Arrange as…")
      tab.click(role(:menuitem, shape.label))
      wait(100ms)
      expect not tab.texts(css(".change small")).has("planning…")
    }
  }

  for _ in 0..4 * Shape.all.size { tab.click("Undo") }
  expect whole_cards(tab) == first
}

test "no card is cut short just because the page is still planning" {
  tab = open_saved_parade()
  first = whole_cards(tab)
  tab.reload()
  tab.click("Cards")
  expect tab.is_visible("Planning everyone's steps…")
  for _ in 0..20 {
    expect tab.count(css("article")) == 0 or tab.texts(css("article")) == first
    wait(1ms)
  }

  expect tab.is_enabled("Print 24 cards")
}
