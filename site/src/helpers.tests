// Steps and questions that the page tests share. Those about the cards are in
// views/card_helpers.tests.
import json
import test_tabs { BrowserTab, TestFile, css, open_tab, wait }
import ./rules/helpers { parade_of, parade_through }
import ./rules/parade { Parade }
import ./rules/picture { Picture }

// Opens the page on this parade, and lets it be planned.
pub fn open_whole(parade: Parade) -> BrowserTab {
  tab = open_tab("/")
  tab.store(:unsent, "parade", json.encode(parade))
  tab.reload()
  wait(200ms)
  tab
}

// A first visit, once the sample has been planned.
pub fn open_sample() -> BrowserTab {
  tab = open_tab("/")
  wait(1s)
  tab
}

// Opens the page on these pictures, at a step a beat and with four beats for each change.
pub fn open_parade(pictures: [Str]) -> BrowserTab { open_whole(parade_of(pictures)) }

// Opens the page on one change, and selects it so that its report shows.
pub fn open_change(from: Picture, to: Picture, beats: Int) -> BrowserTab {
  tab = open_whole(parade_through([from, to], 4))
  select(tab, "Formation 2")
  tab.type(css("#beats"), "{beats}")
  tab.press("enter")
  tab
}

pub fn select(tab: BrowserTab, formation: Str) { tab.click(css(".tile", text: formation)) }

pub fn set_beats(tab: BrowserTab, formation: Str, beats: Int) {
  tab.click("Avenue")
  select(tab, formation)
  tab.type(css("#beats"), "{beats}")
  tab.press("enter")
  wait(500ms)
}

pub fn undo(tab: BrowserTab) {
  tab.click("Undo")
  wait(500ms)
}

pub fn point_at_cell(tab: BrowserTab, x: Int, y: Int) {
  tab.point_at(css(".stage"), F64(x), F64(y))
}

pub fn drag_through(tab: BrowserTab, cells: [(Int, Int)]) {
  for i, (x, y) in cells {
    point_at_cell(tab, x, y)
    if i == 0 { tab.pointer_down() }
  }

  tab.pointer_up()
}

// Where the stage draws the dancers of one costume.
pub fn positions(tab: BrowserTab, costume: Str) -> List<(F64, F64)> {
  var found = List<(F64, F64)>()
  for n in 1..=tab.count(css(".stage .dancer.costume-{costume}")) {
    found.push(translation(tab, ".stage .dancer:nth-child({n} of .costume-{costume})"))
  }

  found
}

pub fn translation(tab: BrowserTab, selector: Str) -> (F64, F64) {
  transform = tab.attribute(css(selector), "transform") else panic("it has no transform")
  (pair, _) = transform["translate(".size..].cut(')')
  [x, y] = pair.words().filter_map(word => word.to_float()) else panic("that isn't a point")
  (x, y)
}

pub fn saved(tab: BrowserTab) -> Parade {
  json.decode<Parade>(tab.stored(:unsent, "parade") else panic("nothing was saved"))
}

pub fn saved_pictures(tab: BrowserTab) -> List<Picture> {
  saved(tab).formations.map(formation => formation.picture)
}

// Chooses from the File menu.
pub fn pick(tab: BrowserTab, item: Str) {
  tab.click("Parade file")
  tab.click(item)
}

pub fn open_text(tab: BrowserTab, text: [u8]) {
  tab.add_file("chosen.json", "application/json", text)
  tab.click("Parade file")
  tab.type(css("input[type=file]"), "chosen.json")
  wait(100ms)
}

pub fn download_file(tab: BrowserTab) -> TestFile {
  pick(tab, "Download this parade")
  [file] = tab.downloads() else panic("there should be one download")
  file
}

// Opens a file on a first visit, in a browser that shares nothing with the test's other tabs.
pub fn open_elsewhere(text: [u8]) -> BrowserTab {
  tab = open_tab("/", browser: "print shop")
  open_text(tab, text)
  tab
}
