// Steps and questions that the tests of cards, editions and dropouts share.
import test_tabs { BrowserTab, css, wait }
import ../helpers { drag_through, open_sample, open_whole, select }
import ../rules/helpers as pictures { cell_named, parade_through, placed }
import ../rules/parade { Parade }

// Three dancers in gold, who go two cells forward in each of two changes.
pub fn trio() -> Parade {
  parade_through([placed("A5 C5 E5"), placed("A3 C3 E3"), placed("A1 C1 E1")], 8)
}

pub fn open_cards(parade: Parade) -> BrowserTab {
  tab = open_whole(parade)
  tab.click("Cards")
  tab
}

pub fn open_handed_out(parade: Parade) -> BrowserTab {
  tab = open_cards(parade)
  tab.click("Hand out")
  tab
}

pub fn open_handed_out_sample() -> BrowserTab {
  tab = open_sample()
  hand_out(tab)
  tab
}

pub fn hand_out(tab: BrowserTab) {
  tab.click("Cards")
  tab.click("Hand out")
}

pub fn drop_out(tab: BrowserTab, number: Int) {
  tab.click("Drop out No. {number}")
  wait(500ms)
  expect tab.is_visible("No. {number} has dropped out.")
}

// Drags a tool through cells such as "E3 F3", and goes back to the cards.
pub fn use_tool(tab: BrowserTab, tool: Str, formation: Str, labels: Str) {
  tab.click("Avenue")
  select(tab, formation)
  tab.click(tool)
  cells = labels.words().map(label => cell_named(label))
  drag_through(tab, cells.map(cell => (Int(cell.x), Int(cell.y))))
  wait(500ms)
  tab.click("Cards")
}

// Taps one cell in each formation in turn, such as "A5 A3 A1".
pub fn tap_in_each(tab: BrowserTab, tool: Str, labels: Str) {
  for i, label in labels.words().list() { use_tool(tab, tool, "Formation {i + 1}", label) }
}

pub fn upkeep(tab: BrowserTab) -> Text { tab.texts(css(".upkeep p")).join(" ") }

pub fn count_on_the_avenue(tab: BrowserTab) -> List<Text> {
  tab.click("Avenue")
  said = tab.texts(css(".reprint-count"))
  tab.click("Cards")
  said
}

// Each card's number, start and mark.
pub fn cards(tab: BrowserTab) -> List<Text> {
  (titles, starts, marks) =
    (tab.texts(css("article h2")), tab.texts(css(".start b")), tab.texts(css(".mark")))
  List.filled_by(
    titles.size,
    i => "{titles[i].cut_text(" · ").0} {starts[i]} {marks.get(i) else "-"}",
  )
}

// A line for each card, with its number, where it starts, and its signs for each beat.
pub fn card_lines(tab: BrowserTab) -> List<Text> {
  if not tab.is_visible(css(".cards")) { return [] }
  (titles, starts, boxes) =
    (tab.texts(css("article h2")), tab.texts(css(".start b")), tab.texts(css("article li")))
  beats = boxes.size / titles.size
  List.filled_by(
    titles.size,
    i => "{titles[i]}, {starts[i]}: {boxes[i * beats..(i + 1) * beats].join(" ")}",
  )
}

pub fn everything_on_cards(tab: BrowserTab) -> List<Text> {
  wait(500ms)
  tab.click("Cards")
  tab.texts(css("article")) + [upkeep(tab)]
}
