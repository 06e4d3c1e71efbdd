import test_tabs { BrowserTab, css, wait }
import ../helpers { drag_through, open_change, open_parade, select }
import ../rules/helpers as pictures { drawn }

with test_tabs

test "a change that needs more time is accepted with the beats that it asks for, and no fewer" {
  tab = open_parade(["Y", "....Y"])
  select(tab, "Formation 2")
  expect tab.texts(css(".report p"))
    == ["Needs more time. The shortest plan found takes 6 beats, and it has 4."]
  tab.click("Give it 6 beats")
  tab.click("One beat more")
  expect tab.texts(css(".report")) == ["Accepted. Everyone is in place after 6 of 7 beats."]
  tab.click("One beat fewer")
  tab.click("One beat fewer")
  expect tab.texts(css(".change")) == ["5 beats needs 6"]
}

test "the longest walk at the slowest rhythm can be given its beats" {
  tab = open_parade(["Y", "/".repeat(12) + ".".repeat(20) + "Y"])
  tab.type("March forward", "every 2 beats")
  select(tab, "Formation 2")
  tab.click("Give it 64 beats")
  expect tab.texts(css(".report")) == ["Accepted. Everyone is in place after 64 of 64 beats."]
}

test "the pace and the march set how many beats are needed" {
  tab = open_parade(["Y", "............Y"])
  expect tab.texts(css(".change small")) == ["needs 16"]
  tab.type("Pace, at most", "2 steps a beat")
  expect tab.texts(css(".change small")) == ["needs 7"]
  tab.type("March forward", "every 2 beats")
  expect tab.texts(css(".change small")) == ["needs 8"]
}

test "beats that aren't from 1 to 128 are refused" {
  tab = open_parade(["Y", ".Y"])
  select(tab, "Formation 2")
  tab.type(css("#beats"), "12")
  tab.press("enter")
  tab.type(css("#beats"), each("0", "129", "2.5", "many", ""))
  tab.press("enter")
  expect tab.texts(css(".change b")) == ["12 beats"]
}

test "mismatched counts are reported on both sides, until they're painted right" {
  tab = open_parade(["YYG", "YGGG"])
  report: List<Text> = [
    "Gold: 2 before, 1 after, so 1 missing",
    "Green: 1 before, 3 after, so 2 too many",
  ]
  expect tab.texts(css(".report li")) == report
  expect tab.texts(css(".brush .gap")) == ["+1", "−2"]
  select(tab, "Formation 2")
  expect tab.texts(css(".report p")) == ["Counts differ from Formation 1 to Formation 2."]
  expect tab.texts(css(".report li")) == report
  expect tab.texts(css(".brush .gap")) == ["−1", "+2"]

  drag_through(tab, [(1, 0)])
  tab.click("Erase")
  drag_through(tab, [(3, 0)])
  wait(100ms)
  expect tab.texts(css(".report")) == ["Accepted. Everyone keeps their place and marches on."]
}

const gave_up = "No route found. The planner gave up, though there may be one. Leave more cells empty, or add a formation in between."

// Two solid bands at the back of the section, each this many ranks deep, trade places in 64 beats.
fn report_on_bands(ranks: Int) -> List<Text> {
  tab = open_change(
    drawn(List.filled(13, "Y".repeat(ranks) + "G".repeat(ranks)).join("/")),
    drawn(List.filled(13, "G".repeat(ranks) + "Y".repeat(ranks)).join("/")),
    64,
  )

  wait(5s)
  tab.texts(css(".report"))
}

test "two bands of 104 that trade places are accepted" {
  set_time_limit(180s)
  expect report_on_bands(8) is [report] and report.starts_with("Accepted.")
}

test "two bands of 117, who can get past each other, aren't told that they can't" {
  set_time_limit(180s)
  expect report_on_bands(9) is [report] and (report == gave_up or report.starts_with("Accepted."))
}

// Every cell is taken, by a block of one costume behind a block of another.
fn full_section(behind: Str, in_front: Str) -> Text {
  List.filled(13, behind.repeat(10) + "W" + in_front.repeat(10)).join("/")
}

test "a change that's too crowded to plan is reported, and can't be played" {
  set_time_limit(180s)
  tab = open_parade([full_section("Y", "G"), full_section("G", "Y")])
  select(tab, "Formation 2")
  expect tab.is_visible("Planning everyone's steps…")
  wait(5s)
  expect tab.texts(css(".report")) == [gave_up] and tab.is_disabled("Play")
  expect tab.texts(css(".transport .hint")) == ["The first change can't be played yet."]
}

// Each line that shows with the second change selected, at the end of the show, and with the cards.
fn all_that_is_said(tab: BrowserTab) -> List<Text> {
  select(tab, "Formation 3")
  var said = tab.screen()
  tab.type("Place in the show", "4")
  said.add("\n{tab.screen()}")
  tab.click("Cards")
  tab.type("Dancer number", "1")
  said.add("\n{tab.screen()}")
  tab.click("Avenue")
  said.lines().map(line => Text(line))
}

test "all that the page says once the planner gives up is that no route was found" {
  set_time_limit(180s)
  tab = open_parade([full_section("Y", "G"), full_section("Y", "G"), full_section("G", "Y")])
  while_planning = all_that_is_said(tab)
  wait(5s)
  news = all_that_is_said(tab).filter(line => not while_planning.has(line))
  expect news.filter(line => not line.contains("found")) == []
  expect news.has(gave_up)
  expect news.has("The show stops here, since no route was found for the change to Formation 3.")
  expect tab.texts(css(".change small")) == ["✓ fits", "no route found"]
}

test "an edit that's made while the planner is busy is planned in its place" {
  set_time_limit(120s)
  tab = open_parade([full_section("Y", "G"), full_section("G", "Y")])
  tab.click("Add formation")
  wait(100ms)
  expect tab.texts(css(".change small")) == ["✓ fits", "planning…"]
}
