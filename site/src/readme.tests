// README.md's example, a paragraph for each of its steps. Keep the two alike.
import test_tabs { css }
import ./helpers { open_sample }
import ./views/card_helpers { card_lines, cards, count_on_the_avenue, upkeep, use_tool }

with test_tabs

test "the example goes from the sample to printed cards, and through one edit" {
  set_time_limit(180s)
  tab = open_sample()
  expect tab.texts(css(".change small")) == List.filled(4, Text("✓ fits"))

  tab.click("Cards")
  tab.click("Print 77 cards")

  tab.click("Hand out")
  expect tab.texts(css(".mark")) == List.filled(77, Text("Edition 1"))
  expect upkeep(tab) == "No cards to reprint."
  before = card_lines(tab)

  use_tool(tab, "Move", "Jewel", "F5 F4")
  expect count_on_the_avenue(tab) == ["1 card to reprint."]

  expect upkeep(tab) == "1 card to reprint: No. 46." and cards(tab)[45].ends_with("Draft")
  expect tab.texts(css("article:nth-child(46) h3"))[0] == "Jewel: go to F4"
  after = card_lines(tab)
  expect after[..45] == before[..45] and after[46..] == before[46..]

  tab.type("Cards to print", "Drafts")
  tab.click("Print 1 card")

  tab.click("Hand out")
  tab.type("Cards to print", "All")
  expect cards(tab)[45].ends_with("Edition 2") and upkeep(tab) == "No cards to reprint."
}
