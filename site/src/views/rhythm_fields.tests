import test_tabs { BrowserTab }
import ../helpers { open_whole, saved }
import ../rules/sample

with test_tabs

fn tempo_after(tab: BrowserTab, entered: Int) -> Int {
  tab.type("Tempo", "{entered}")
  tab.press("enter")
  saved(tab).tempo
}

test "a tempo is taken just if it's from 60 to 160" {
  tab = open_whole(sample.parade())
  for refused in [59, 161] { expect tempo_after(tab, refused) == 130 }
  for taken in [60, 160] { expect tempo_after(tab, taken) == taken }
}
