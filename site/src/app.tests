import test_tabs { css, open_tab }

with test_tabs

test "a first visit shows the sample's butterfly" {
  tab = open_tab("/")
  expect tab.count(css(".stage .dancer")) == 77
  expect tab.count(css(".stage .dancer.costume-pink")) == 32
}
