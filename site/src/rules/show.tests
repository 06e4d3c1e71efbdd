import ./helpers { drawn, route, show_of }

test "dancers are numbered by costume, and then from the front left" {
  expect show_of(["GY/YY"]).cast.map(place => place.cell.label()) == ["A20", "B20", "B21", "A21"]
}

test "every costume's dancers are in the cast" {
  expect show_of(["RPW/BGY"]).cast.map(place => "{place.costume.name} {place.cell.label()}")
    == ["gold B19", "green B20", "blue B21", "white A19", "pink A20", "red A21"]
}

test "a dancer keeps their number from one change to the next" {
  show = show_of(["Y.....Y", "Y/......Y", "/Y/......Y"])
  expect show.changes.map(change => change.plan.routes[0].end().cell.label()) == ["B15", "C15"]
  expect show.changes.map(change => change.plan.routes[1].end().cell.label()) == ["A21", "B21"]
}

test "a change that runs over makes the show longer" {
  show = show_of(["Y", ".....Y", "....Y"])
  expect show.beats_before(1) == 7 and show.beats() == 11
  expect show.advance_before(1) == 2 and show.advance_before(2) == 3
}

test "without a dancer, the others still wait for them, and a change ends with the last to arrive" {
  show = show_of([".Y/G", "/..G/.Y"])
  expect show.changes[0].plan.steps == 3
  (gold, green) = (show.without(1), show.without(0))
  expect gold.opening == drawn(".Y") and gold.changes[0].plan.to == drawn("//.Y")
  expect gold.changes[0].plan.routes == [route(:gold, [(1, 0), (1, 0), (1, 1), (1, 2)])]
  expect green.changes[0].plan.routes == [route(:green, [(0, 1), (1, 1), (2, 1)])]
  expect green.without(0) == show_of(["", ""])
}
