import test_tabs { BrowserTab, css, wait }
import ../helpers { open_parade, positions, select, translation }

with test_tabs

// Where the gold dancer is on the avenue, which slides under the camera.
fn on_avenue(tab: BrowserTab) -> Text {
  (x, y) = positions(tab, "gold")[0]
  "{(x - translation(tab, ".avenue").0).to_fixed(1)}, {y.to_fixed(1)}"
}

test "the stage shows each count where the plan puts it, with the march" {
  tab = open_parade(["Y", "..Y", "/..Y"])
  expect tab.texts(css(".length")) == ["8 beats, 2 cells forward"]
  var seen = List<Text>()
  for count in 1..=8 {
    tab.type("Place in the show", "{count}")
    seen.push(on_avenue(tab))
  }

  expect seen == [
    "1.0, 0.0", "2.0, 0.0", "3.0, 0.0", "3.0, 0.0", "4.0, 0.0", "4.0, 1.0", "4.0, 1.0", "4.0, 1.0",
  ]
}

test "the show plays at its tempo, pauses, ends and plays again" {
  tab = open_parade(["Y", "..Y", "/..Y"])
  tab.type("Tempo", "60")
  tab.click("Play")
  wait(2500ms)
  tab.click("Pause")
  wait(5s)
  expect tab.texts(css(".now")) == ["Formation 1 → Formation 2 Beat 3 of 4"]
  tab.click("Play")
  wait(2s)
  expect tab.texts(css(".now")) == ["Formation 2 → Formation 3 Beat 1 of 4"]
  wait(5s)
  expect positions(tab, "gold") == [(2.0, 1.0)]
  tab.click("Play")
  expect tab.texts(css(".now")) == ["Formation 1 → Formation 2 Beat 1 of 4"]
}

test "Play starts at the change into the selected formation" {
  tab = open_parade(["Y", "..Y", "/..Y"])
  select(tab, "Formation 3")
  tab.click("Play")
  wait(200ms)
  expect tab.texts(css(".now b")) == ["Formation 2 → Formation 3"]
  tab.click("Play from the start")
  expect tab.texts(css(".now b")) == ["Formation 1 → Formation 2"]
}

test "a change that needs more time is played running over" {
  tab = open_parade(["Y", "....Y"])
  expect tab.count(css(".overrun")) == 1
  tab.type("Place in the show", "6")
  expect tab.texts(css(".now")) == ["Formation 1 → Formation 2 2 beats over its 4"]
  expect on_avenue(tab) == "6.0, 0.0"
}

test "the show stops before mismatched counts, and says so" {
  tab = open_parade(["Y", ".Y", "YY"])
  tab.click("Play")
  wait(5s)
  expect tab.is_visible("The show stops here, since the change to Formation 3 has no plan.")
  expect positions(tab, "gold") == [(1.0, 0.0)]
}

test "with nothing to play, the page says what's missing" {
  expect open_parade(["", ""]).is_visible("Paint some dancers in the first formation.")
  expect open_parade(["Y"]).is_visible("Add a second formation to play a change.")
  expect open_parade(["Y", "G"]).is_disabled("Play")
}

test "an edit, a tool or a formation takes the stage back to painting" {
  tab = open_parade(["Y", "..Y", "/..Y"])
  tab.click("Play")
  wait(200ms)
  expect tab.count(css(".canvas")) == 0
  tab.click(each("Delete formation", "Erase", "Formation 2", "Back to painting"))
  expect tab.count(css(".canvas")) == 1 and tab.is_visible("Play")
}

test "routes are drawn for everyone, or for the dancer who's followed" {
  tab = open_parade(["/Y/G", "/..Y//G"])
  select(tab, "Formation 2")
  tab.click("Routes")
  expect tab.attribute(css(".routes .costume-gold path"), "d") == "M0 1L1 1L2 1"
  tab.type("Place in the show", "1")
  tab.click(css(".stage .dancer.costume-green"))
  expect tab.is_visible("Following dancer 2, in green")
  expect tab.attribute(css(".followed-route"), "d") == "M0 2L0 3L0 3"
}

test "the show plays through with the drums on" {
  tab = open_parade(["Y", ".Y"])
  tab.click("Drums")
  tab.set_frame_rate(10)
  tab.click("Play")
  wait(2500ms)
  expect tab.attribute("Drums", "aria-pressed") == "true"
  expect tab.is_visible("Play") and positions(tab, "gold") == [(1.0, 0.0)]
}

test "the routes are those of the change at hand, and stay under the dancers as they march" {
  tab = open_parade(["Y", "..Y", "/..Y"])
  select(tab, "Formation 3")
  tab.click("Routes")
  expect tab.attribute(css(".routes path"), "d") == "M2 0L2 1"
  select(tab, "Formation 1")
  tab.type("Place in the show", "5")
  expect tab.attribute(css(".routes path"), "d") == "M2 0L2 1"
  expect positions(tab, "gold") == [(2.75, 0.0)]
  expect translation(tab, ".section-grid") == (0.75, 0.0)
}

test "at a quicker pace, the slider still moves a count at a time" {
  tab = open_parade(["Y", "....Y"])
  tab.type("Pace, at most", "3 steps a beat")
  tab.type("Place in the show", "3")
  expect on_avenue(tab) == "3.0, 0.0"
  expect tab.texts(css(".now")) == ["Formation 1 → Formation 2 Beat 1 of 4"]
}

test "a dancer can be followed with the keys alone" {
  tab = open_parade(["/Y/G", "/..Y//G"])
  for key in ["p", "p"] { tab.press(key) }
  tab.focus("Back to painting")
  for key in ["tab", "down", "down"] { tab.press(key) }
  expect tab.is_visible("Following dancer 2, in green")
}

// All that the stage shows about the dancer who's followed.
fn following(tab: BrowserTab) -> List<Text?> {
  if tab.count(css(".spotlight")) == 0 { return [] }
  [
    tab.texts(css(".note")).join(""),
    tab.attribute(css(".followed-route"), "d"),
    tab.attribute(css(".spotlight"), "cx"),
    tab.attribute(css(".spotlight"), "cy"),
    tab.value("Dancer to follow"),
  ]
}

test "the keys reach every dancer that a press does, and can let them go" {
  tab = open_parade(["RPW/BGYY", "/RPW/BGYY"])
  tab.type("Place in the show", each("1", "3"))
  var by_keys = List<List<Text?>>()
  for _ in 0..7 {
    tab.press_in("Dancer to follow", "down")
    by_keys.push(following(tab))
  }

  tab.press_in("Dancer to follow", "home")
  expect following(tab).is_empty()
  for i, seen in by_keys {
    tab.click(css(".performers > :nth-child({i + 1})"))
    expect not seen.is_empty() and following(tab) == seen
  }
}

test "the end of the show doesn't blame a change that's still being planned" {
  tab = open_parade(["Y", ".Y", "..Y", "...Y"])
  tab.reload()
  wait(1ms)
  tab.type("Place in the show", "4")
  expect tab.texts(css(".change small")) == ["✓ fits", "planning…", "planning…"]
  expect tab.texts(css(".note")) == ["The change to Formation 3 is still being planned…"]
}

test "however far the planner has got, the end of the show agrees with the timeline" {
  tab = open_parade(["Y", ".Y", "......Y", ".......Y", each("Y", "YY")])
  tab.reload()
  wait(1ms * each(1..=4))
  tab.type("Place in the show", tab.attribute("Place in the show", "max") else "")
  said = tab.texts(css(".change small"))
  note = match said.find_where(verdict => verdict == "planning…" or verdict == "counts differ") {
    none => "Press a dancer to follow them"
    some(at) if said[at] == "planning…" =>
      "The change to Formation {at + 2} is still being planned…"
    some(at) => "The show stops here, since the change to Formation {at + 2} has no plan."
  }

  expect tab.texts(css(".note")) == [note]
}
