import test_tabs { css, open_tab }
import ./helpers { open_parade }

with test_tabs

test "a first visit shows the sample's butterfly" {
  tab = open_tab("/")
  expect tab.count(css(".stage .dancer")) == 77
  expect tab.count(css(".stage .dancer.costume-pink")) == 32
}

test "the keys choose tools and formations, play and undo" {
  tab = open_parade(["Y", ".Y"])
  for key in ["3", "."] { tab.press(key) }
  expect tab.attribute("Blue", "aria-pressed") == "true"
  expect tab.texts(css(".tile[aria-current=true]")) == ["Formation 2"]
  tab.press("p")
  expect tab.is_visible("Pause")
  tab.click("Clear")
  expect tab.is_visible("0 dancers")
  tab.press("ctrl+z")
  expect tab.is_visible("1 dancer")
}

test "typing a name sets off no shortcuts" {
  tab = open_parade(["Y", ".Y"])
  tab.press_in("Formation name", "p")
  expect tab.is_visible("Play")
}

test "the help opens and closes" {
  tab = open_parade(["Y"])
  tab.click("Help")
  expect tab.is_visible("Paint gold")
  tab.press("escape")
  expect not tab.is_visible("Paint gold")
}
