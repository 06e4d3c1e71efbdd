// A double click is one press where the second would do harm unseen, and two where it's meant so.
import json
import test_tabs { BrowserTab, css, open_tab, role, wait }
import ../helpers { open_parade, pick, point_at_cell, saved, select }
import ../rules/helpers as pictures { parade_of }
import ../rules/parade { Parade }
import ../rules/sample
import ../rules/shapes { Shape }

with test_tabs

const renamed = Parade { ..sample.parade(), title: "Ala 7" }

fn open_renamed_sample(width: Int, height: Int) -> BrowserTab {
  tab = open_tab("/")
  tab.resize(width, height)
  tab.set_frame_rate(4)
  tab.type("Section name", "Ala 7")
  tab.press("enter")
  tab
}

test "a double click on Cancel paints nothing" {
  tab = open_renamed_sample(1400, 900)
  pick(tab, "New blank parade")
  wait(1s)
  tab.double_click("Cancel")
  expect saved(tab) == renamed
}

test "a double click on Replace paints nothing, so one Undo brings back the last parade" {
  tab = open_renamed_sample(1400, 900)
  pick(tab, "Open the sample")
  wait(1s)
  tab.double_click("Replace")
  expect tab.is_visible("77 dancers")
  tab.click("Undo")
  expect saved(tab) == renamed
}

test "a double click in a phone's File menu paints nothing" {
  tab = open_renamed_sample(390, 800)
  tab.click("Parade file")
  wait(1s)
  tab.double_click("Download this parade")
  expect saved(tab) == renamed and tab.downloads().size == 1
}

test "a double click deletes one formation, and adds two beats" {
  tab = open_renamed_sample(1400, 900)
  select(tab, "Heart")
  tab.double_click("Delete formation")
  expect tab.texts(css(".tile")) == ["Butterfly", "Jewel", "Wave", "Garland"]
  select(tab, "Jewel")
  tab.double_click("One beat more")
  expect tab.value(css("#beats")) == "14"
}

// The steps that lead to each control which takes away what it's in, ending with that control.
fn ways_to_close() -> List<List<Text>> {
  [
    ["Parade file", "New blank parade"],
    ["Parade file", "New blank parade", "Cancel"],
    ["Parade file", "New blank parade", "Replace"],
    ["Parade file", "New blank parade", "Replace", "Dismiss"],
    ["Parade file", "Open the sample"],
    ["Parade file", "Download this parade"],
    ["Parade file", "Parade file"],
    ["Parade file", "Add formation"],
    ["Arrange as…", role(:menuitem, Shape.all[0].label)],
    ["Arrange as…", role(:menuitem, Shape.all[Shape.all.size - 1].label)],
    ["Arrange as…", css(".floating-backdrop")],
    ["Help", "Close"],
    ["Cards", "Hand out", "Plan afresh", "Cancel"],
    ["Cards", "Hand out", "Plan afresh", "Forget all editions"],
    ["Play", "Back to painting"],
    ["Delete formation"],
  ]
}

fn tap_at(tab: BrowserTab, x: F64, y: F64) {
  top = if tab.is_visible(css("dialog")) { css("dialog") } else { css("html") }
  origin = tab.bounding_box(top)
  tab.finger_down(top, x - origin.x, y - origin.y)
  tab.finger_up()
  wait(100ms)
}

// All that the page shows and has saved, after the last of these steps has been pressed so often.
fn outcome(tab: BrowserTab, steps: [Text], presses: Int, is_by_touch: Bool) -> (Text, Parade) {
  tab.store(:unsent, "parade", json.encode(parade_of(["YG", ".YG", "..YG"])))
  tab.reload()
  for step in steps[..steps.size - 1] {
    wait(600ms)
    tab.click(step)
  }

  wait(600ms)
  last = steps[steps.size - 1]
  if is_by_touch {
    box = tab.bounding_box(last)
    for _ in 0..presses {
      tap_at(tab, box.x + box.width / 2.0, box.y + box.height / 2.0)
    }
  } else if presses == 2 {
    tab.double_click(last)
  } else {
    tab.click(last)
  }

  // A tooltip, and the name of the cell under the pointer, only show where the pointer has been.
  wait(600ms)
  tips = tab.texts(role(:tooltip))
  var screen = tab.screen().lines().filter(line => not tips.has(line)).join("\n")
  for cell in tab.texts(css(".cursor text")) { screen = screen.replace(cell, "") }
  (screen, saved(tab))
}

// The ways in which a double click or tap does anything that one press doesn't.
fn that_count_twice(width: Int, height: Int, is_by_touch: Bool) -> List<List<Text>> {
  tab = open_tab("/")
  tab.resize(width, height)
  ways_to_close().filter(steps => {
    outcome(tab, steps, 2, is_by_touch) != outcome(tab, steps, 1, is_by_touch)
  })
}

test "whatever it closes, a double click is one press in a wide window" {
  set_time_limit(600s)
  expect that_count_twice(1400, 900, false) == []
}

test "whatever it closes, a double click is one press in a narrow window" {
  set_time_limit(600s)
  expect that_count_twice(390, 800, false) == []
}

test "whatever it closes, a double tap is one press" {
  set_time_limit(600s)
  expect that_count_twice(1280, 800, true) == []
}

test "quick presses on the grid, Undo, Redo and the beat buttons each count" {
  tab = open_parade(["Y", "Y"])
  select(tab, "Formation 2")
  tab.double_click("One beat fewer")
  expect tab.value(css("#beats")) == "2"

  // The first press paints a dancer, and the second takes them away.
  point_at_cell(tab, 5, 5)
  tab.double_click(css(".stage"))
  expect tab.is_visible("1 dancer")
  tab.click("Undo")
  expect tab.is_visible("2 dancers")
  tab.double_click("Undo")
  expect tab.value(css("#beats")) == "3"
  tab.double_click("Redo")
  expect tab.is_visible("2 dancers")
}
