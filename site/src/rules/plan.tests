import ./helpers { drawn, route }

fn is_accepted(from: Str, to: Str, routes: [Route]) -> Bool {
  Plan.checked(drawn(from), drawn(to), routes[0].cells.size - 1, routes) is not none
}

test "a dancer may step into a cell as another leaves it" {
  expect is_accepted("YG", ".YG", [route(:gold, [(0, 0), (1, 0)]), route(:green, [(1, 0), (2, 0)])])
}

test "two dancers may not pass through each other" {
  expect not is_accepted("YG", "GY", [
    route(:gold, [(0, 0), (1, 0)]),
    route(:green, [(1, 0), (0, 0)]),
  ])
}

test "crossing paths are refused until one dancer waits" {
  (from, to) = (".Y/G", "/..G/.Y")
  gold = route(:gold, [(1, 0), (1, 1), (1, 2), (1, 2)])
  expect not is_accepted(from, to, [gold, route(:green, [(0, 1), (1, 1), (2, 1), (2, 1)])])
  expect is_accepted(from, to, [gold, route(:green, [(0, 1), (0, 1), (1, 1), (2, 1)])])
}

test "a leap or a diagonal step is refused" {
  expect not is_accepted("Y", "..Y", [route(:gold, [(0, 0), (2, 0)])])
  expect not is_accepted("Y", "/.Y", [route(:gold, [(0, 0), (1, 1)])])
}

test "nobody changes costume, appears or vanishes" {
  step = [route(:gold, [(0, 0), (1, 0)])]
  expect is_accepted("Y", ".Y", step)
  expect not is_accepted("Y", ".G", step)
  expect not is_accepted("Y", ".YY", step)
  expect not is_accepted("Y.Y", ".Y", step)
}
