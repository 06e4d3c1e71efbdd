// Nothing that the director makes is lost when the page goes away.
import test_tabs
import ../helpers { open_parade }

with test_tabs

test "a name that's been typed is still there after a reload" {
  tab = open_parade(["Y"])
  tab.type("Formation name", "Sun")
  tab.reload()
  expect tab.value("Formation name") == "Sun"
}
