import test_tabs { css, open_tab }
import ./helpers { open_parade }

with test_tabs

test "a first visit shows the sample's butterfly" {
  tab = open_tab("/")
  expect tab.count(css(".stage .dancer")) == 77
  expect tab.count(css(".stage .dancer.costume-pink")) == 32
}

test "the keys choose tools and formations, play and undo" {
  tab = open_parade(["Y", ".Y"])
  for key in ["3", "."] { tab.press(key) }
  expect tab.attribute("Blue", "aria-pressed") == "true"
  expect tab.texts(css(".tile[aria-current=true]")) == ["Formation 2"]
  tab.press("p")
  expect tab.is_visible("Pause")
  tab.click("Clear")
  expect tab.is_visible("0 dancers")
  tab.press("ctrl+z")
  expect tab.is_visible("1 dancer")
}

test "typing a name sets off no shortcuts" {
  tab = open_parade(["Y", ".Y"])
  tab.press_in("Formation name", "p")
  expect tab.is_visible("Play")
}

test "the help opens and closes" {
  tab = open_parade(["Y"])
  tab.click("Help")
  expect tab.is_visible("Paint gold")
  tab.press("escape")
  expect not tab.is_visible("Paint gold")
}

test "both screens fit a phone" {
  tab = open_parade(["Y", ".Y", "..Y", "...Y"])
  tab.resize(360, 740)
  expect not tab.overflows_horizontally(css("html"))
  tab.click("Cards")
  expect not tab.overflows_horizontally(css("html"))
}

test "on paper, the cards screen has only the cards" {
  tab = open_parade(["Y", ".Y"])
  tab.click("Cards")
  expect tab.is_visible("Print 1 card") and tab.is_visible("Avenue")
  tab.set_printing(true)
  expect not tab.is_visible("Print 1 card") and not tab.is_visible("Avenue")
  expect tab.is_visible("No. 1 · Gold")
}

test "random use breaks nothing" {
  set_time_limit(180s)
  open_parade(["YG/.B", "..G/B.Y", "Y/G/........B"]).run_random_steps(120)
}
