// A double click is one press where the second would do harm unseen, and two where it's meant so.
import json
import test_tabs { BrowserTab, css, open_tab, wait }
import ../helpers { select }
import ../rules/parade { Parade }
import ../rules/sample
import ./file_menu { pick }

with test_tabs

const renamed = Parade { ..sample.parade(), title: "Ala 7" }

fn saved(tab: BrowserTab) -> Parade {
  json.decode<Parade>(tab.stored(:unsent, "parade") else panic("nothing was saved"))
}

fn open_renamed_sample(width: Int, height: Int) -> BrowserTab {
  tab = open_tab("/")
  tab.resize(width, height)
  tab.type("Section name", "Ala 7")
  tab.press("enter")
  wait(1s)
  tab
}

test "a double click on Cancel paints nothing" {
  tab = open_renamed_sample(1400, 900)
  pick(tab, "New blank parade")
  wait(1s)
  tab.double_click("Cancel")
  expect saved(tab) == renamed
}

test "a double click on Replace paints nothing, so one Undo brings back the last parade" {
  tab = open_renamed_sample(1400, 900)
  pick(tab, "Open the sample")
  wait(1s)
  tab.double_click("Replace")
  expect tab.is_visible("77 dancers")
  tab.click("Undo")
  expect saved(tab) == renamed
}

test "a double click in a phone's File menu paints nothing" {
  tab = open_renamed_sample(390, 800)
  tab.click("Parade file")
  wait(1s)
  tab.double_click("Download this parade")
  expect saved(tab) == renamed and tab.downloads().size == 1
}

test "a double click deletes one formation, and adds two beats" {
  tab = open_renamed_sample(1400, 900)
  select(tab, "Heart")
  tab.double_click("Delete formation")
  expect tab.texts(css(".tile")) == ["Butterfly", "Jewel", "Wave", "Garland"]
  select(tab, "Jewel")
  tab.double_click("One beat more")
  expect tab.value(css("#beats")) == "14"
}
