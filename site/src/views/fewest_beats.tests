// The music fixes the beats, so a change mustn't ask for any that it doesn't need.
import test_tabs { BrowserTab, css }
import ../helpers { open_change }
import ../rules/helpers as pictures { placed }

with test_tabs

// Where each card starts, and where it goes.
fn journeys(tab: BrowserTab) -> List<Text> {
  tab.click("Cards")
  (starts, headings) = (tab.texts(css(".start b")), tab.texts(css("article h3")))
  List.filled_by(starts.size, i => "{starts[i]} {headings[i].cut_text(": go ").1 else ""}").sorted()
}

test "two dancers both walk 15 steps, rather than one of them 17" {
  tab = open_change(placed("A17 G9"), placed("C20 L21"), 20)
  expect tab.texts(css(".report")) == ["Accepted. Everyone is in place after 20 of 20 beats."]
  expect journeys(tab) == ["A17 to L21", "G9 to C20"]
}

test "a beat short, they ask for just that beat" {
  tab = open_change(placed("A17 G9"), placed("C20 L21"), 19)
  expect tab.texts(css(".change small")) == ["needs 20"]
  expect tab.texts(css(".report p"))
    == ["Needs more time. The shortest plan found takes 20 beats, and it has 19."]
  tab.click("Give it 20 beats")
  expect tab.texts(css(".report")) == ["Accepted. Everyone is in place after 20 of 20 beats."]
}

test "they ask for no more than they need at a quicker pace either" {
  tab = open_change(placed("A17 G9"), placed("C20 L21"), 10)
  tab.type("Pace, at most", "2 steps a beat")
  tab.type("March forward", "every 2 beats")
  expect tab.texts(css(".report")) == ["Accepted. Everyone is in place after 10 of 10 beats."]
}

test "a dancer gives up their place if that shortens the change" {
  tab = open_change(placed("A6 C4 D2"), placed("A1 C4 D1"), 6)
  expect tab.texts(css(".report")) == ["Accepted. Everyone is in place after 6 of 6 beats."]
  expect journeys(tab) == ["A6 to C4", "C4 to D1", "D2 to A1"]
}

test "they keep it if another costume's walk sets the length" {
  tab = open_change(placed("A6 C4 D2", green: "M21"), placed("A1 C4 D1", green: "M11"), 16)
  expect tab.texts(css(".report")) == ["Accepted. Everyone is in place after 14 of 16 beats."]
  expect journeys(tab) == ["A6 to A1", "C4 to C4", "D2 to D1", "M21 to M11"]
  expect tab.texts(css(".summary")) == ["1 forward", "Keep your place", "5 forward", "10 forward"]
}
