import test_tabs { BrowserTab, css, open_tab }
import ../helpers { download_file, open_parade, open_text, pick, positions }
import ../rules/helpers as pictures { parade_of }

with test_tabs

test "a downloaded parade opens as it was" {
  tab = open_parade([".Y", "....Y"])
  tab.type("Section name", "Ala 7")
  file = download_file(tab)
  expect file.name == "Ala 7.json"
  pick(tab, "New blank parade")
  tab.click("Replace")
  expect tab.is_visible("0 dancers") and tab.value("Section name") == ""
  open_text(tab, file.body)
  expect positions(tab, "gold") == [(1.0, 0.0)] and tab.value("Section name") == "Ala 7"
  expect tab.texts(css(".change")) == ["4 beats ✓ fits"]
}

test "opening another parade can be undone" {
  tab = open_parade(["Y"])
  pick(tab, "Open the sample")
  tab.click("Replace")
  expect tab.is_visible("77 dancers")
  tab.click("Undo")
  expect tab.is_visible("1 dancer")
}

test "Undo goes back 200 edits, and the notice promises no more" {
  set_time_limit(180s)
  tab = open_parade(["Y"])
  pick(tab, "New blank parade")
  tab.click("Replace")
  expect tab.is_visible(
    "Started a blank parade. Undo brings back the last one. It goes back 200 edits at most, and not after you leave or reload."
  )

  (later_edits, dancers) = each((199, "1 dancer"), (200, "0 dancers"))
  for _ in 0..later_edits { tab.press_in("Formation grid", "enter") }
  for _ in 0..200 { tab.press("ctrl+z") }
  expect tab.is_visible(dancers) and tab.is_disabled("Undo")
}

test "one press in the File menu doesn't lose the director's parade" {
  tab = open_parade(["Y"])
  pick(tab, "Open the sample")
  tab.reload()
  expect tab.is_visible("1 dancer")
}

// Gives how many dancers the other parade has.
fn open_another(tab: BrowserTab, way: Int) -> Text {
  match way {
    0 => pick(tab, "New blank parade")
    1 => pick(tab, "Open the sample")
    else => open_text(tab, `{"title":"","formations":[{"id":1,"name":"","picture":["GG"]}]}`)
  }

  ["0 dancers", "77 dancers", "2 dancers"][way]
}

test "each way of opening another parade asks first, and does as it's told" {
  tab = open_parade(["Y"])
  way = each(0..3)
  _ = open_another(tab, way)
  tab.click("Cancel")
  expect tab.is_visible("1 dancer") and tab.is_disabled("Undo")
  expect tab.is_focused("Parade file")
  dancers = open_another(tab, way)
  tab.click("Replace")
  tab.reload()
  expect tab.is_visible(dancers)
}

test "nothing is asked about the sample or a blank parade, until it's been edited" {
  tab = open_tab("/")
  pick(tab, "New blank parade")
  pick(tab, "Open the sample")
  expect tab.is_visible("77 dancers") and not tab.is_visible("Replace this parade?")
  tab.type("Tempo", "100")
  pick(tab, "New blank parade")
  expect tab.is_visible("Replace this parade?")
}

test "opening the parade that's already open changes nothing, and an unnamed one is parade.json" {
  tab = open_tab("/")
  pick(tab, "Open the sample")
  expect tab.is_visible("That parade is already open.")
  expect not tab.is_visible("Replace this parade?") and tab.is_disabled("Undo")
  pick(tab, "New blank parade")
  expect download_file(tab).name == "parade.json"
}

test "a file may have 6,000,000 bytes, and no more" {
  set_time_limit(180s)
  tab = open_tab("/")
  (size, is_refused, dancers) =
    each((6_000_000, false, "1 dancer"), (6_000_001, true, "77 dancers"))
  open_text(tab, json.encode(parade_of(["Y"])).pad_end(size))
  expect tab.is_visible("That file isn't a parade, so nothing was changed.") == is_refused
  expect tab.is_visible(dancers)
}

test "a file that isn't a parade changes nothing" {
  tab = open_parade(["Y"])
  open_text(tab, each("", "hello", `{"title":"","formations":[]}`))
  expect tab.is_visible("That file isn't a parade, so nothing was changed.")
  expect tab.is_visible("1 dancer") and tab.is_disabled("Undo")
}

test "if the saved parade is damaged, the page says why it shows the sample" {
  tab = open_tab("/")
  tab.store(each(:local, :unsent), "parade", `{"title":`)
  tab.reload()
  expect tab.is_visible("Your saved parade couldn't be read, so this is the sample.")
}
