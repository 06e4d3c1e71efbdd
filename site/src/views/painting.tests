import test_tabs { css, open_tab, wait }
import ../helpers {
  drag_through, open_parade, open_whole, point_at_cell, positions, saved_pictures,
}
import ../rules/helpers as pictures { parade_through, placed }
import ./card_helpers { use_tool }

with test_tabs

test "a stroke paints a line, which is counted, saved and undone as one step" {
  tab = open_parade([""])
  tab.click("Red")
  drag_through(tab, [(18, 12), (20, 12)])
  expect positions(tab, "red") == [(18.0, 12.0), (19.0, 12.0), (20.0, 12.0)]
  expect tab.texts(css(".brush b")) == ["0", "0", "0", "0", "0", "3"]
  tab.click("Undo")
  expect positions(tab, "red").is_empty() and tab.is_disabled("Undo")
  tab.click("Redo")
  tab.reload()
  expect tab.is_visible("3 dancers")
}

test "dancers can be mirrored, moved, erased, arranged and cleared" {
  tab = open_parade([""])
  tab.click("Mirror left and right")
  drag_through(tab, [(2, 1)])
  expect positions(tab, "gold") == [(2.0, 1.0), (18.0, 1.0)]
  tab.click("Mirror left and right")
  tab.click("Move")
  drag_through(tab, [(2, 1), (5, 5)])
  tab.click("Erase")
  drag_through(tab, [(18, 1)])
  expect positions(tab, "gold") == [(5.0, 5.0)]
  tab.click("Arrange as…")
  tab.click("Diamond")
  expect positions(tab, "gold") == [(10.0, 6.0)]
  tab.click("Clear")
  expect tab.is_visible("0 dancers") and tab.is_disabled("Arrange as…")
}

test "with a mirror on, tapping a dancer away clears the mirrored cell, whatever its costume" {
  tab = open_whole(parade_through([placed("B19 D11", green: "B3")], 4))
  tab.click("Mirror left and right")
  use_tool(tab, "Gold", "Formation 1", "B19")
  expect saved_pictures(tab) == [placed("D11")]
}

test "Escape or an interrupted touch drops the stroke" {
  tab = open_parade([""])
  point_at_cell(tab, 1, 1)
  tab.pointer_down()
  expect tab.is_visible("1 dancer")
  tab.press("escape")
  tab.pointer_up()
  tab.finger_down(css(".stage"), 3.0, 3.0)
  expect tab.is_visible("1 dancer")
  tab.cancel_touch()
  expect tab.is_visible("0 dancers") and tab.is_disabled("Undo")
}

test "a second finger doesn't disturb the first one's stroke" {
  tab = open_parade([""])
  tab.finger_down(css(".stage"), 3.0, 3.0)
  tab.finger_down(css(".stage"), 9.0, 9.0, finger: 2)
  tab.finger_up(finger: 2)
  tab.finger_move(css(".stage"), 4.0, 3.0)
  tab.finger_up()
  expect positions(tab, "gold") == [(3.0, 3.0), (4.0, 3.0)]
}

test "the keys paint a dancer and carry them" {
  tab = open_parade([""])
  tab.focus("Formation grid")
  for key in ["up", "enter"] { tab.press(key) }
  tab.click("Move")
  tab.focus("Formation grid")
  for key in ["enter", "left", "left", "enter", "down"] { tab.press(key) }
  expect positions(tab, "gold") == [(8.0, 5.0)]
}

test "what another tab saves ends this tab's stroke and its history" {
  tab = open_parade(["R"])
  other = open_tab("/")
  drag_through(tab, [(5, 5)])
  tab.click("Move")
  tab.focus("Formation grid")
  for key in ["enter", "left"] { tab.press(key) }
  other.click("Clear")
  wait(100ms)
  expect tab.is_visible("0 dancers") and tab.is_disabled("Undo")
}
