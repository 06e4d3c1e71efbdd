// One press takes a dancer out of the parade, and costs no cards.
import test_tabs { BrowserTab, css, wait }
import ../helpers { download_file, open_elsewhere, saved_pictures, set_beats, undo }
import ../rules/helpers as pictures { cell_named, parade_through, placed }
import ../rules/sample
import ./card_helpers {
  card_lines, cards, count_on_the_avenue, drop_out, everything_on_cards, hand_out, open_cards,
  open_handed_out, open_handed_out_sample, tap_in_each, trio, upkeep, use_tool,
}

with test_tabs

test "a dropout empties the dancer's cells, needs no hand-out, and one Undo takes it back" {
  tab = open_handed_out(trio())
  before = everything_on_cards(tab)
  expect tab.texts(css("article button")) == List.filled(3, Text("Drop out"))
  drop_out(tab, 1)
  expect saved_pictures(tab) == [placed("C5 E5"), placed("C3 E3"), placed("C1 E1")]
  expect cards(tab) == ["No. 2 C5 Edition 1", "No. 3 E5 Edition 1"]
  expect tab.texts(css(".summary")) == List.filled(4, Text("2 forward"))
  expect upkeep(tab) == "No cards to reprint." and tab.is_disabled("Hand out")

  undo(tab)
  expect cards(tab)[0] == "No. 1 A5 Edition 1" and upkeep(tab) == "No cards to reprint."
  expect everything_on_cards(tab) == before
}

test "a newcomer doesn't get the number of a dancer who dropped out, even after a reload" {
  tab = open_handed_out(trio())
  drop_out(tab, 3)
  tab.reload()
  tap_in_each(tab, "Gold", "E5 E3 E1")
  expect upkeep(tab) == "1 card to reprint: No. 4."
  hand_out(tab)
  expect cards(tab) == ["No. 1 A5 Edition 1", "No. 2 C5 Edition 1", "No. 4 E5 Edition 2"]
}

test "a dropout from the sample leaves the other 76 cards as they were, in its file too" {
  set_time_limit(180s)
  tab = open_handed_out_sample()
  (lines, marked) = (card_lines(tab), cards(tab))
  drop_out(tab, 4)

  var expected = sample.parade().formations.map(formation => formation.picture)
  for index, label in ["E6", "F9", "H5", "H9", "J5"] {
    expected[index].paint(cell_named(label), none)
  }

  for one in [tab, open_elsewhere(download_file(tab).body)] {
    one.click("Cards")
    expect saved_pictures(one) == expected and upkeep(one) == "No cards to reprint."
    expect card_lines(one) == lines[..3] + lines[4..] and cards(one) == marked[..3] + marked[4..]
  }
}

test "the other cards keep their editions, and the last dancer can't drop out" {
  tab = open_handed_out(trio())
  use_tool(tab, "Move", "Formation 2", "E3 F3")
  hand_out(tab)
  drop_out(tab, 2)
  expect cards(tab) == ["No. 1 A5 Edition 1", "No. 3 E5 Edition 2"]
  tab.type("Cards to print", "New in edition 2")
  expect cards(tab) == ["No. 3 E5 Edition 2"] and tab.is_enabled("Drop out No. 3")
  tab.type("Cards to print", "All")
  drop_out(tab, 1)
  expect tab.is_disabled("Drop out No. 3")
}

test "with no edition it only erases, and the others are numbered again" {
  tab = open_cards(trio())
  drop_out(tab, 1)
  expect cards(tab) == ["No. 1 C5 -", "No. 2 E5 -"]
  expect not tab.screen().contains("reprint") and count_on_the_avenue(tab) == []
}

test "nobody can drop out until every change is accepted" {
  tab = open_handed_out(trio())
  use_tool(tab, "Erase", "Formation 3", "A1")
  for number in 1..=3 { expect tab.is_disabled("Drop out No. {number}") }
  undo(tab)
  for number in 1..=3 { expect tab.is_enabled("Drop out No. {number}") }
  set_beats(tab, "Formation 3", 2)
  tab.click("Cards")
  for number in 1..=3 { expect tab.is_disabled("Drop out No. {number}") }
}

test "neither the button nor its notice is printed" {
  tab = open_handed_out(trio())
  drop_out(tab, 1)
  expect tab.is_visible(css("article button"))
  tab.set_printing(true)
  expect tab.is_visible("No. 2 · Gold") and not tab.is_visible(css("article button"))
  expect not tab.is_visible("No. 1 has dropped out.")
}

test "a dropout doesn't hide someone else's card that has still to be reprinted" {
  tab = open_handed_out(trio())
  use_tool(tab, "Move", "Formation 2", "E3 F3")
  drop_out(tab, 1)
  expect cards(tab) == ["No. 2 C5 Edition 1", "No. 3 E5 Draft"]
  expect upkeep(tab) == "1 card to reprint: No. 3."
  hand_out(tab)
  expect cards(tab) == ["No. 2 C5 Edition 1", "No. 3 E5 Edition 2"]
}

fn places_of(tab: BrowserTab, number: Int) -> Text {
  tab.type("Dancer number", "{number}")
  legs = tab.texts(css("article h3")).map(heading => Text(heading.cut_last(' ').1 else ""))
  places = tab.texts(css(".start b")) + legs
  tab.type("Dancer number", "")
  places.join(" ")
}

test "a dropout leaves the sample's drafts as they were, after a reload and in its file too" {
  set_time_limit(240s)
  tab = open_handed_out_sample()
  use_tool(tab, "Move", "Heart", "C14 B6")
  expect upkeep(tab) == "2 cards to reprint: No. 55, No. 71."
  (lines, marked) = (card_lines(tab), cards(tab))
  drop_out(tab, 73)
  expect upkeep(tab) == "2 cards to reprint: No. 55, No. 71."
  for (number, place) in [(55, " B15"), (63, " B14"), (71, " B8")] {
    expect places_of(tab, number).ends_with(place)
  }

  tab.type("Section name", "Ala 7")
  tab.reload()
  for one in [tab, open_elsewhere(download_file(tab).body)] {
    one.click("Cards")
    expect upkeep(one) == "2 cards to reprint: No. 55, No. 71."
    expect card_lines(one) == lines[..72] + lines[73..]
      and cards(one) == marked[..72] + marked[73..]
  }

  use_tool(tab, "Move", "Heart", "B6 C14")
  expect upkeep(tab) == "No cards to reprint."
}

test "a dropout among drafts can be undone and redone, and outlasts an edit to other changes" {
  set_time_limit(240s)
  tab = open_handed_out_sample()
  use_tool(tab, "Move", "Heart", "C14 B6")
  drop_out(tab, 73)
  after_dropout = everything_on_cards(tab)
  undo(tab)
  expect cards(tab).size == 77 and upkeep(tab) == "2 cards to reprint: No. 55, No. 71."
  tab.click("Redo")
  expect everything_on_cards(tab) == after_dropout and cards(tab).size == 76

  use_tool(tab, "Move", "Jewel", "F5 F4")
  expect upkeep(tab) == "3 cards to reprint: No. 46, No. 55, No. 71."
  for (number, place) in [(55, " B15"), (63, " B14"), (71, " B8")] {
    expect places_of(tab, number).ends_with(place)
  }
}

test "a dropout spoils no card that was good, and handing out then changes nobody's steps" {
  set_time_limit(240s)
  tab = open_handed_out_sample()
  use_tool(tab, "Move", "Butterfly", "H11 E6")
  expect upkeep(tab) == "3 cards to reprint: No. 4, No. 22, No. 23."
  lines = card_lines(tab)
  drop_out(tab, 2)
  expect upkeep(tab) == "3 cards to reprint: No. 4, No. 22, No. 23."
  expect cards(tab).has("No. 24 I11 Edition 1") and places_of(tab, 24) == "I11 H10 J6 I11 B11"

  hand_out(tab)
  expect upkeep(tab) == "No cards to reprint." and card_lines(tab) == lines[..1] + lines[2..]
  tab.type("Cards to print", "New in edition 2")
  expect tab.texts(css("article h2")).map(title => title.words().list()[1]) == ["4", "22", "23"]
}

// What the avenue says of each change. It goes back to the cards.
fn timeline(tab: BrowserTab) -> List<Text> {
  tab.click("Avenue")
  said = tab.texts(css(".change small"))
  tab.click("Cards")
  said
}

test "a dropout makes no change late, though it has no beat to spare" {
  formations = [
    placed("A21 B21 C20 D17", green: "A19 C19 C18", blue: "B20 C21 C17"),
    placed("A19 A17 B20 C20", green: "A21 A20 D20", blue: "B21 C19 D21"),
    placed("B20 B17 C18 D17", green: "B19 C20 D21", blue: "A18 C21 D20"),
  ]

  var parade = parade_through(formations, 4)
  parade.formations[1].beats = 6
  tab = open_handed_out(parade)
  use_tool(tab, "Move", "Formation 1", "B20 B18")
  expect upkeep(tab) == "5 cards to reprint: No. 2, No. 3, No. 4, No. 7, No. 9."
  lines = card_lines(tab)
  drop_out(tab, 2)
  expect upkeep(tab) == "4 cards to reprint: No. 3, No. 4, No. 7, No. 9."
  expect card_lines(tab) == lines[..1] + lines[2..]
  expect timeline(tab) == ["✓ fits", "✓ fits"]
}

test "a dropout that makes a change late with no edition doesn't once it's been handed out" {
  from = placed("A21 C20 C19", green: "B21 B19", blue: "C21 D18")
  to = placed("B20 C21 D20", green: "A20 A18", blue: "A21 C19")
  tab = open_cards(parade_through([from, to], 3))
  expect timeline(tab) == ["✓ fits"]
  drop_out(tab, 2)
  expect timeline(tab) == ["needs 6"] and tab.is_visible("No cards yet")

  undo(tab)
  hand_out(tab)
  drop_out(tab, 2)
  expect timeline(tab) == ["✓ fits"]
  expect cards(tab).size == 6 and upkeep(tab) == "No cards to reprint."
}

// After an Undo the plans are known, so the same button is at once the next No. 1's.
test "a double click drops out just one dancer" {
  tab = if each(true, false) { open_handed_out(trio()) } else { open_cards(trio()) }
  drop_out(tab, 1)
  undo(tab)
  tab.double_click("Drop out No. 1")
  wait(500ms)
  expect tab.texts(css(".start b")) == ["C5", "E5"]
}
