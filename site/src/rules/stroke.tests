import ./grid { Column, Lane }
import ./helpers { drawn }

fn after_stroke(
  start: Str,
  tool: Tool,
  cells: [(Column, Lane)],
  mirrors: Mirrors = Mirrors {},
) -> Picture? {
  var stroke = try Stroke.begin(drawn(start), tool, mirrors, Cell { x: cells[0].0, y: cells[0].1 })
  for (x, y) in cells[1..] { stroke.reach(Cell { x, y }) }
  stroke.finish()
}

test "a quick stroke leaves no gaps" {
  expect after_stroke("", :brush(:red), [(0, 0), (3, 0), (1, 2)]) == drawn("RRRR/..R/.R")
  expect after_stroke("YYYYY", :eraser, [(3, 0), (1, 0)]) == drawn("Y...Y")
}

test "a tap takes away a dancer in the brush's costume, and a drag doesn't" {
  expect after_stroke("RY", :brush(:red), [(0, 0)]) == drawn(".Y")
  expect after_stroke("RY", :brush(:red), [(1, 0)]) == drawn("RR")
  expect after_stroke("RY", :brush(:red), [(0, 0), (1, 0), (0, 0)]) == drawn("RR")
}

test "the mover trades places with whoever is at the end, and disturbs nobody on the way" {
  expect after_stroke("RYG", :mover, [(0, 0), (1, 0), (2, 0)]) == drawn("GYR")
  expect after_stroke("R", :mover, [(0, 0), (1, 1)]) == drawn("/.R")
  expect after_stroke("R", :mover, [(1, 1), (0, 0)]) is none
}

fn mirrored(mirrors: Mirrors) -> List<Text>? {
  after_stroke("", :brush(:red), [(1, 2)], mirrors: mirrors)
    ?.places()
    .map(place => place.cell.label())
}

expect mirrored(Mirrors { left_right: true }) == ["C20", "C2"]
expect mirrored(Mirrors { top_bottom: true }) == ["C20", "K20"]
expect mirrored(Mirrors { left_right: true, top_bottom: true }) == ["C20", "C2", "K20", "K2"]
