import test_tabs { css, wait }
import ../helpers { open_parade, open_sample, positions, select }

with test_tabs

test "the sample's changes all fit" {
  tab = open_sample()
  expect tab.texts(css(".tile")) == ["Butterfly", "Jewel", "Wave", "Heart", "Garland"]
  expect tab.texts(css(".change small")) == List.filled(4, Text("✓ fits"))
}

test "each change says whether it fits, needs more time or has other counts" {
  tab = open_parade(["Y", "...Y", ".......Y", "GG"])
  expect tab.texts(css(".change")) == ["4 beats ✓ fits", "4 beats needs 6", "4 beats counts differ"]
}

test "a new formation copies the selected one, and deleting it can be undone" {
  tab = open_parade(["Y", "..Y", "....Y"])
  select(tab, "Formation 2")
  tab.click("Add formation")
  tab.type("Formation name", "Star")
  tab.press("enter")
  expect tab.texts(css(".tile")) == ["Formation 1", "Formation 2", "Star", "Formation 4"]
  expect positions(tab, "gold") == [(2.0, 0.0)]
  tab.click("Delete formation")
  expect tab.texts(css(".tile[aria-current=true]")) == ["Formation 2"]
  tab.click("Undo")
  expect tab.texts(css(".tile[aria-current=true]")) == ["Star"]
}

test "a name that's half typed stays with its formation" {
  tab = open_parade(["Y", ".Y"])
  tab.type("Formation name", "Sun")
  select(tab, "Formation 2")
  expect tab.texts(css(".tile")) == ["Sun", "Formation 2"] and tab.value("Formation name") == ""
}

test "the only formation can't be deleted, and there's no seventeenth" {
  tab = open_parade(["Y"])
  expect tab.is_disabled("Delete formation")
  for _ in 0..15 { tab.click("Add formation") }
  expect tab.count(css(".tile")) == 16 and tab.is_disabled("Add formation")
}

test "reordering the formations plans the changes again" {
  tab = open_parade(["Y", "......Y", "...Y"])
  expect tab.texts(css(".change small")) == ["needs 8", "✓ fits"]
  tab.focus(css(".timeline li:nth-child(3) .sortable-handle"))
  for key in ["space", "left", "space"] { tab.press(key) }
  wait(1s)
  expect tab.texts(css(".change small")) == ["✓ fits", "✓ fits"]
}

test "each thumbnail shows its own formation" {
  tab = open_parade(["YG", "/G.Y"])
  expect tab.attribute(css("#formation-1 .costume-gold"), "d") == "M0 0h0"
  expect tab.attribute(css("#formation-2 .costume-gold"), "d") == "M2 1h0"
  expect tab.attribute(css("#formation-2 .costume-green"), "d") == "M0 1h0"
}
