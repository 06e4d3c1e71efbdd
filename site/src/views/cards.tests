import test_tabs { css, open_tab, wait }
import ../helpers { open_parade }
import ../rules/helpers as pictures { parade_of }
import ./card_helpers { open_cards }

with test_tabs

test "a card follows its dancer through every change, beat by beat" {
  tab = open_cards(parade_of([".Y/G", "/..G/.Y", "..G//Y"]))
  expect tab.texts(css("article h2")) == ["No. 1 · Gold", "No. 2 · Green"]
  expect tab.texts(css(".start")) == [
    "Start in Formation 1 at A20: lane A from the left, rank 20 from the front.",
    "Start in Formation 1 at B21: lane B from the left, rank 21 from the front.",
  ]
  expect tab.texts(css("article h3")) == [
    "Formation 2: go to C20",
    "Formation 3: go to C21",
    "Formation 2: go to B19",
    "Formation 3: go to A19",
  ]
  expect tab.texts(css(".summary")) == ["wait 1, 2 right", "1 back", "2 forward", "1 left"]
  expect tab.texts(css("article li")).join("") == "▲○→→" + "▲↓··" + "▲↑↑·" + "▲←··"
  expect tab.attribute(css("article:last-child section:last-of-type .way"), "d") == "M2 1L2 0"
  expect tab.count(css(".unfinished")) == 0 and tab.count(css(".alert")) == 0
}

test "at a quicker pace, a beat's box has a sign for each count" {
  tab = open_parade(["Y", "....Y"])
  tab.type("Pace, at most", "2 steps a beat")
  tab.type("March forward", "every 2 beats")
  tab.click("Cards")
  expect tab.texts(css("article li")) == ["▲↑", "↑↑", "▲↑", "··"]
}

test "cards stop before a change that isn't accepted, and say so" {
  tab = open_cards(parade_of(["Y", ".Y", each(".......Y", "YY")]))
  expect tab.texts(css("article h3")) == ["Formation 2: go to A20"]
  expect tab.is_visible(
    "The cards stop at Formation 2, since the change to Formation 3 isn't accepted yet."
  )
  expect tab.count(css(".unfinished")) == 1
}

test "there are no cards without dancers or an accepted change" {
  expect open_cards(parade_of(["", ""])).is_visible("No cards yet")
  expect open_cards(parade_of(["Y"])).is_visible("No cards yet")
  expect open_cards(parade_of(["Y", ".......Y"])).is_visible("No cards yet")
}

test "cards can be chosen by costume or by number" {
  tab = open_cards(parade_of(["YGG", ".YGG"]))
  expect tab.is_visible("Print 3 cards")
  tab.type("Costume", "Green")
  expect tab.texts(css("article h2")) == ["No. 2 · Green", "No. 3 · Green"]
  tab.type("Dancer number", "3")
  expect tab.texts(css("article h2")) == ["No. 3 · Green"] and tab.is_enabled("Print 1 card")
  tab.type("Dancer number", "1")
  expect tab.is_visible("No dancer matches.") and tab.is_disabled("Print 0 cards")
}

test "the cards follow a change that's made in another tab" {
  tab = open_cards(parade_of(["YGG", ".YGG", "..YGG"]))
  other = open_tab("/")
  other.click("Delete formation")
  wait(1s)
  expect tab.texts(css("article h3")).size == 3
  other.click("Clear")
  wait(1s)
  expect tab.is_visible("No cards yet")
}

test "a card's map shows the formation to make, and marks the dancer's place in it" {
  tab = open_cards(parade_of(["YG", "/.Y.G"]))
  expect tab.attribute(css("article:first-child .others"), "d") == "M1 1h0M3 1h0"
  for axis in ["cx", "cy"] {
    expect tab.attribute(css("article:first-child section circle"), axis) == "1"
  }
}

test "a change that's being planned after the cards have stopped doesn't hold them up" {
  tab = open_parade(["Y", ".Y", ".......Y", "........Y", ".........Y", "..........Y"])
  tab.reload()
  tab.click("Cards")
  wait(2ms)
  expect tab.texts(css("article h3")) == ["Formation 2: go to A20"]
  tab.click("Avenue")
  expect tab.texts(css(".change small")).last() == "planning…"
}

// On A4, a card's fourteenth change falls on a second sheet, away from its heading.
test "the end of a long card says whose it is" {
  tab = open_cards(parade_of(List.filled(16, Str("YG"))))
  expect tab.has_text(css("article:last-child section:last-of-type"), "No. 2")
}

test "wherever a sheet ends, each change on paper has its own dancer's number" {
  tab = open_cards(parade_of(["GYG/R", ".GYG/R", "R/GYG", "GGY//R"]))
  tab.type("Costume", each("All", "Green"))
  tab.set_printing(true)
  titles = tab.texts(css("article h2"))
  expect titles.size >= 2
  for i, title in titles {
    owners = tab.texts(css("article:nth-child({i + 1}) section .owner"))
    expect owners == List.filled(3, Text(title.cut_text(" · ").0))
  }
}
