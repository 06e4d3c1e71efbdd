// Nothing that the director makes is lost when the page goes away.
import json
import test_tabs { BrowserTab, css, open_blank_tab, open_tab }
import ../helpers { open_parade, saved }
import ../rules/helpers as rule_helpers { parade_of }

with test_tabs

test "a name that's been typed is still there after a reload" {
  tab = open_parade(["Y"])
  tab.type("Formation name", "Sun")
  tab.reload()
  expect tab.value("Formation name") == "Sun"
}

test "whatever is in any field is saved, however the page is left" {
  tab = open_parade(["Y", ".Y"])
  tab.press(".")
  fields = ["Section name", "Formation name", "Beats from Formation 1", "Tempo"]
  expect tab.count(css("input:not([type=range], [type=file])")) == fields.size
  field = fields[each(0..4)]
  tab.type(field, "99")

  // A phone may discard a hidden tab without telling it.
  match each("reload", "close", "hide") {
    "reload" => tab.reload()
    "close" => tab.close()
    else => tab.hide()
  }

  later = open_tab("/")
  later.press(".")
  expect later.value(field) == "99"
}

// A test can't kill its browser, so this looks in the one area that outlasts that.
test "an edit is saved where a killed browser doesn't lose it" {
  tab = open_tab("/")
  tab.click("Add formation")
  expect saved(tab).formations.size == 6
}

fn open_earlier_parade() -> BrowserTab {
  tab = open_blank_tab()
  tab.store(:local, "parade", json.encode(parade_of(["YY"])))
  tab.visit("/")
  tab
}

test "a parade that an earlier version saved opens, and its edits are kept" {
  tab = open_earlier_parade()
  expect tab.is_visible("2 dancers")
  tab.click("Add formation")
  tab.reload()
  expect tab.is_visible("2 dancers") and tab.count(css(".tile")) == 2
}

test "if the newer parade is damaged, the page says that it shows the older one" {
  tab = open_earlier_parade()
  tab.store(:unsent, "parade", `{"title":`)
  tab.reload()
  expect tab.is_visible("2 dancers")
  expect tab.is_visible("Your saved parade couldn't be read, so this is an older one.")
}

test "the browser asks before the page is left, just while its edits aren't saved" {
  tab = open_parade(["Y"])
  tab.set_storage_full(true)
  tab.click("Add formation")
  tab.click("Dismiss")
  is_saved_later = each(false, true)
  tab.set_storage_full(not is_saved_later)
  tab.click("Add formation")
  tab.reload()
  expect tab.browser_messages().has("Leave site?") == not is_saved_later
  expect tab.count(css(".tile")) == if is_saved_later { 3 } else { 1 }
}
