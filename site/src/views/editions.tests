// Cards that have been handed out are kept, and the page says which to reprint.
import test_tabs { BrowserTab, css, open_tab, wait }
import ../helpers {
  download_file, open_elsewhere, open_sample, open_text, pick, select, set_beats, undo,
}
import ../rules/grid { Cell }
import ../rules/helpers as pictures { drawn, parade_through, placed }
import ./card_helpers {
  card_lines, cards, count_on_the_avenue, drop_out, everything_on_cards, hand_out, open_handed_out,
  open_handed_out_sample, tap_in_each, trio, upkeep, use_tool,
}

with test_tabs

test "moving one dancer costs one card, and moving them back costs none" {
  tab = open_handed_out(trio())
  expect cards(tab) == ["No. 1 A5 Edition 1", "No. 2 C5 Edition 1", "No. 3 E5 Edition 1"]
  expect upkeep(tab) == "No cards to reprint." and tab.is_disabled("Hand out")
  expect count_on_the_avenue(tab) == ["No cards to reprint."]

  use_tool(tab, "Move", "Formation 2", "E3 F3")
  expect upkeep(tab) == "1 card to reprint: No. 3."
  expect count_on_the_avenue(tab) == ["1 card to reprint."]
  expect cards(tab) == ["No. 1 A5 Edition 1", "No. 2 C5 Edition 1", "No. 3 E5 Draft"]
  use_tool(tab, "Move", "Formation 2", "F3 E3")
  expect upkeep(tab) == "No cards to reprint."

  use_tool(tab, "Move", "Formation 2", "E3 F3")
  hand_out(tab)
  expect cards(tab) == ["No. 1 A5 Edition 1", "No. 2 C5 Edition 1", "No. 3 E5 Edition 2"]
  tab.type("Cards to print", "New in edition 2")
  expect cards(tab) == ["No. 3 E5 Edition 2"] and tab.is_enabled("Print 1 card")
}

fn erase_and_paint_again(tab: BrowserTab) {
  tap_in_each(tab, "Erase", "A5 A3 A1")
  expect upkeep(tab) == "No cards to reprint. Withdrawn: No. 1."
  expect cards(tab) == ["No. 2 C5 Edition 1", "No. 3 E5 Edition 1"]
  hand_out(tab)
  expect upkeep(tab) == "No cards to reprint."
  tap_in_each(tab, "Gold", "A5 A3 A1")
  expect upkeep(tab) == "1 card to reprint: No. 4."
}

test "a dancer who moves keeps their number, and one who is erased takes it with them" {
  tab = open_handed_out(trio())
  use_tool(tab, "Move", "Formation 1", "A5 B6")
  expect upkeep(tab) == "1 card to reprint: No. 1." and cards(tab)[0] == "No. 1 B6 Draft"
  undo(tab)
  erase_and_paint_again(tab)
}

test "the whole page goes by the dancers' numbers" {
  tab = open_handed_out(trio())
  erase_and_paint_again(tab)
  expect tab.attribute("Dancer number", "placeholder") == "2 to 4"
  tab.type("Dancer number", "4")
  expect cards(tab) == ["No. 4 A5 Draft"]
  tab.click("Avenue")
  tab.type("Place in the show", "1")
  expect tab.texts(css(".captions option")) == ["Nobody", "2 · Gold", "3 · Gold", "4 · Gold"]
  tab.type("Dancer to follow", "4 · Gold")
  expect tab.is_visible("Following dancer 4, in gold")
  expect tab.attribute(css(".followed-route"), "d") == "M16 0L17 0L18 0"
}

test "names and tempo cost no card, beats cost them all, and a mismatch leaves it open" {
  tab = open_handed_out(trio())
  tab.click("Avenue")
  for (field, text) in [("Section name", "Ala 7"), ("Formation name", "Sun"), ("Tempo", "99")] {
    tab.type(field, text)
    tab.press("enter")
  }

  tab.click("Cards")
  expect upkeep(tab) == "No cards to reprint."
  set_beats(tab, "Formation 3", 9)
  tab.click("Cards")
  expect upkeep(tab) == "3 cards to reprint: No. 1, No. 2, No. 3."
  expect tab.texts(css(".summary")) == List.filled(6, Text("2 forward"))

  undo(tab)
  use_tool(tab, "Erase", "Formation 3", "A1")
  expect upkeep(tab) == "Can't tell yet what to reprint. Every change has to be accepted first."
  expect count_on_the_avenue(tab) == ["Can't tell yet what to reprint."]
  expect tab.is_disabled("Hand out") and tab.count(css(".unfinished")) == 3
  expect cards(tab) == ["No. 1 A5 Draft", "No. 2 C5 Draft", "No. 3 E5 Draft"]
}

test "a touch-up of the sample costs one card, and erasing a dancer none" {
  set_time_limit(180s)
  tab = open_sample()
  tab.click("Cards")
  before = card_lines(tab)
  hand_out(tab)
  expect card_lines(tab) == before
  use_tool(tab, "Move", "Jewel", "F5 F4")
  expect upkeep(tab) == "1 card to reprint: No. 46."

  undo(tab)
  for (formation, cell) in [
    ("Butterfly", "E6"),
    ("Jewel", "F9"),
    ("Wave", "H5"),
    ("Heart", "H9"),
    ("Garland", "J5"),
  ] {
    use_tool(tab, "Erase", formation, cell)
  }

  expect upkeep(tab) == "No cards to reprint. Withdrawn: No. 4."
  expect card_lines(tab) == before[..3] + before[4..]
}

fn delete(tab: BrowserTab, formation: Str) {
  tab.click("Avenue")
  select(tab, formation)
  tab.click("Delete formation")
  wait(500ms)
  tab.click("Cards")
}

test "a copy that replaces its formation keeps its routes, whenever it's touched up" {
  set_time_limit(180s)
  (name, position, cells, number) = each(("Heart", 4, "C14 B14", 71), ("Wave", 3, "I21 H21", 68))
  tab = open_handed_out_sample()
  tab.click("Avenue")
  select(tab, name)
  tab.click("Add formation")
  if each(true, false) {
    delete(tab, name)
    expect upkeep(tab) == "No cards to reprint."
    use_tool(tab, "Move", "Formation {position}", cells)
  } else {
    use_tool(tab, "Move", "Formation {position + 1}", cells)
    delete(tab, name)
  }

  expect upkeep(tab) == "1 card to reprint: No. {number}."
  tab.reload()
  wait(500ms)
  tab.click("Cards")
  expect upkeep(tab) == "1 card to reprint: No. {number}."
}

test "a copy has 16 beats, so it costs every card until it's given its original's" {
  set_time_limit(180s)
  tab = open_handed_out_sample()
  tab.click("Avenue")
  select(tab, "Jewel")
  tab.click("Add formation")
  delete(tab, "Jewel")
  expect count_on_the_avenue(tab) == ["77 cards to reprint."]
  tab.click("Avenue")
  select(tab, "Formation 2")
  expect tab.value(css("#beats")) == "16"
  set_beats(tab, "Formation 2", 12)
  expect count_on_the_avenue(tab) == ["No cards to reprint."]
}

test "one dancer makes way for another who is walled in" {
  var (from, to) = (placed("A1", blue: "B1 A2"), placed("A1", blue: "B1 A2"))
  from.paint(Cell { x: 0, y: 12 }, :red)
  to.paint(Cell { x: 2, y: 12 }, :red)
  tab = open_handed_out(parade_through([from, to], 8))
  use_tool(tab, "Move", "Formation 2", "A1 C3")
  expect upkeep(tab) is "2 cards to reprint: No. 1, No. 2." | "2 cards to reprint: No. 1, No. 3."
}

test "keeping routes comes before finishing early, but not before fitting" {
  tab = open_handed_out(
    parade_through([placed("A6 C4 D2", green: "M21"), placed("A1 C4 D1", green: "M11")], 16)
  )
  tap_in_each(tab, "Erase", "M21 M11")
  expect upkeep(tab) == "No cards to reprint. Withdrawn: No. 4."
  expect tab.texts(css(".summary")) == ["1 forward", "Keep your place", "5 forward"]
  tab.click("Avenue")
  expect tab.texts(css(".report")) == ["Accepted. Everyone is in place after 7 of 16 beats."]

  set_beats(tab, "Formation 2", 6)
  expect tab.texts(css(".report")) == ["Accepted. Everyone is in place after 6 of 6 beats."]
  tab.click("Cards")
  expect tab.texts(css(".start b")) == ["D2", "C4", "A6"]
  expect tab.texts(css("article h3")) == ["A1", "D1", "C4"].map(cell => "Formation 2: go to {cell}")
  set_beats(tab, "Formation 2", 5)
  expect tab.texts(css(".change small")) == ["needs 6"]
}

test "a crowded change that's accepted with 6 beats is accepted with 7 and 8, after a reload too" {
  set_time_limit(180s)
  from = drawn("WWYBGYG./..W..B.G/YB.G.G.Y/.W..YWBG/.B.B.GW./WBYGY.YB")
  to = drawn(".GG...WY/.B.YY..B/WBW.WWGB/BBY....W/GYW...BY/YGGGYBG.")
  tab = open_handed_out(parade_through([from, to], 8))
  use_tool(tab, "Move", "Formation 2", "C20 F20")
  for beats in [6, 7, 8] {
    set_beats(tab, "Formation 2", beats)
    expect tab.texts(css(".change")) == ["{beats} beats ✓ fits"]
    tab.reload()
    wait(500ms)
    expect tab.texts(css(".change")) == ["{beats} beats ✓ fits"]
  }
}

// The trio, with a card of each of two editions and a draft.
fn open_mixed_trio() -> BrowserTab {
  tab = open_handed_out(trio())
  use_tool(tab, "Move", "Formation 2", "E3 F3")
  hand_out(tab)
  use_tool(tab, "Move", "Formation 3", "C1 D1")
  expect cards(tab) == ["No. 1 A5 Edition 1", "No. 2 C5 Draft", "No. 3 E5 Edition 2"]
  tab
}

test "the cards, marks and list outlast a reload and a file, and an unsafe file is refused" {
  tab = open_mixed_trio()
  before = everything_on_cards(tab)
  expect before.last() == "1 card to reprint: No. 2."
  tab.reload()
  expect everything_on_cards(tab) == before

  file = download_file(tab)
  other = open_elsewhere(file.body)
  expect everything_on_cards(other) == before

  // No. 1 goes by way of C3, where No. 2 is standing.
  (head, some(tail)) = file.body.utf8_lossy().cut_text(`"FF"`) else panic("it has no such route")
  open_text(other, head + `"FFRRLL"` + tail)
  expect other.is_visible("That file isn't a parade, so nothing was changed.")
  expect everything_on_cards(other) == before
}

test "printing can be narrowed to drafts, and each change on paper has its card's mark" {
  tab = open_mixed_trio()
  tab.type("Cards to print", "Drafts")
  expect cards(tab) == ["No. 2 C5 Draft"]
  tab.type("Cards to print", "All")
  tab.set_printing(true)
  expect tab.texts(css(".owner"))
    == ["No. 1 · Edition 1", "No. 2 · Draft", "No. 3 · Edition 2"].flat_map(
      one => List<Text>.filled(2, one)
    )
  expect not tab.is_visible("Hand out") and not tab.is_visible("1 card to reprint: No. 2.")
}

test "planning afresh asks first, forgets all editions, and can be undone" {
  tab = open_handed_out(trio())
  erase_and_paint_again(tab)
  before = everything_on_cards(tab)
  tab.click("Plan afresh")
  tab.click("Cancel")
  expect everything_on_cards(tab) == before

  tab.type("Cards to print", "Drafts")
  tab.click("Plan afresh")
  tab.click("Forget all editions")
  wait(500ms)
  expect cards(tab) == ["No. 1 A5 -", "No. 2 C5 -", "No. 3 E5 -"]
  expect not tab.screen().contains("reprint") and not tab.is_visible("Plan afresh")
  expect count_on_the_avenue(tab) == []
  undo(tab)
  expect cards(tab) == ["No. 2 C5 Edition 1", "No. 3 E5 Edition 1", "No. 4 A5 Draft"]
}

test "handing out can be undone, and counts as the director's own work" {
  tab = open_tab("/")
  tab.click("Cards")
  expect tab.is_disabled("Hand out")
  wait(1s)
  tab.click("Hand out")
  pick(tab, "New blank parade")
  expect tab.is_visible("Replace this parade?")
  tab.click("Cancel")
  undo(tab)
  expect tab.count(css(".mark")) == 0 and tab.is_enabled("Hand out")
}

test "with no cards left, the page still says which to withdraw" {
  tab = open_handed_out(parade_through([placed("A1"), placed("A2")], 4))
  tap_in_each(tab, "Erase", "A1 A2")
  expect upkeep(tab) == "No cards to reprint. Withdrawn: No. 1."
  expect tab.is_disabled("Hand out") and tab.is_enabled("Plan afresh")
}

// The trio, from a file in which one of its edition's numbers has been set.
fn open_trio_with(was: Str, now: Str) -> BrowserTab {
  saved = open_handed_out(trio()).stored(:unsent, "parade") else panic("nothing was saved")
  expect saved.contains(was)
  open_elsewhere(saved.replace(was, now))
}

const run_out = "The numbers have run out. Planning afresh starts them again."

test "a dancer's number can't pass the limit, and planning afresh starts them again" {
  tab = open_trio_with(`"highest":3`, `"highest":1000000000`)
  tap_in_each(tab, "Gold", "G5 G3 G1")
  expect tab.is_disabled("Hand out") and tab.is_visible(run_out)
  tab.click("Plan afresh")
  tab.click("Forget all editions")
  wait(500ms)
  expect not tab.is_visible(run_out)
  hand_out(tab)
  expect cards(tab) == ["1 A5", "2 C5", "3 E5", "4 G5"].map(card => "No. {card} Edition 1")
}

test "the numbers no longer run out once the newcomer who needed one has dropped out" {
  tab = open_trio_with(`"highest":3`, `"highest":1000000000`)
  tap_in_each(tab, "Gold", "G5 G3 G1")
  expect tab.is_visible(run_out)
  drop_out(tab, 1_000_000_001)
  expect not tab.is_visible(run_out) and upkeep(tab) == "No cards to reprint."
  expect cards(tab) == ["No. 1 A5 Edition 1", "No. 2 C5 Edition 1", "No. 3 E5 Edition 1"]
}

test "the last number is handed out" {
  tab = open_trio_with(`"highest":3`, `"highest":999999999`)
  tap_in_each(tab, "Gold", "G5 G3 G1")
  expect not tab.is_visible(run_out)
  hand_out(tab)
  expect cards(tab).last() == "No. 1000000000 G5 Edition 2"
  expect upkeep(tab) == "No cards to reprint."
}

test "an edition's number can't pass the limit" {
  tab = open_trio_with(`"number":1,"highest"`, `"number":1000000000,"highest"`)
  use_tool(tab, "Move", "Formation 2", "E3 F3")
  expect tab.is_disabled("Hand out") and tab.is_visible(run_out)
}
