// Steps and questions that the page tests share.
import json
import test_tabs { BrowserTab, css, open_tab, wait }
import ./rules/helpers { parade_of }
import ./rules/parade { Parade }
import ./rules/picture { Picture }

// Opens the page on these pictures, at a step a beat and with four beats for each change.
pub fn open_parade(pictures: [Str]) -> BrowserTab { open_whole(parade_of(pictures)) }

// Opens the page on one change, and selects it so that its report shows.
pub fn open_change(from: Picture, to: Picture, beats: Int) -> BrowserTab {
  tab = open_parade([from.lines().join("/"), to.lines().join("/")])
  select(tab, "Formation 2")
  tab.type(css("#beats"), "{beats}")
  tab.press("enter")
  tab
}

pub fn point_at_cell(tab: BrowserTab, x: Int, y: Int) {
  tab.point_at(css(".stage"), F64(x), F64(y))
}

pub fn drag_through(tab: BrowserTab, cells: [(Int, Int)]) {
  for i, (x, y) in cells {
    point_at_cell(tab, x, y)
    if i == 0 { tab.pointer_down() }
  }

  tab.pointer_up()
}

// Where the stage draws the dancers of one costume.
pub fn positions(tab: BrowserTab, costume: Str) -> List<(F64, F64)> {
  var found = List<(F64, F64)>()
  for n in 1..=tab.count(css(".stage .dancer.costume-{costume}")) {
    found.push(translation(tab, ".stage .dancer:nth-child({n} of .costume-{costume})"))
  }

  found
}

pub fn translation(tab: BrowserTab, selector: Str) -> (F64, F64) {
  transform = tab.attribute(css(selector), "transform") else panic("it has no transform")
  (pair, _) = transform["translate(".size..].cut(')')
  [x, y] = pair.words().filter_map(word => word.to_float()) else panic("that isn't a point")
  (x, y)
}

pub fn select(tab: BrowserTab, formation: Str) { tab.click(css(".tile", text: formation)) }

// Opens the page on this parade, and lets it be planned.
pub fn open_whole(parade: Parade) -> BrowserTab {
  tab = open_tab("/")
  tab.store(:unsent, "parade", json.encode(parade))
  tab.reload()
  wait(200ms)
  tab
}
