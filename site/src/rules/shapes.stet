// Ready-made formations. Each rearranges the dancers who are there, so the counts still match.
import math { pi }
import ./costume { Costume }
import ./grid { Cell, cell_count }
import ./picture { Picture }

pub table Shape | label: Str {
  ranks         | "Ranks"
  diamond       | "Diamond"
  ring          | "Ring"
  heart         | "Heart"
  flower        | "Flower"
  wave          | "Wave"
  arrow         | "Arrow"
  cross         | "Cross"
}

// The rarest costume takes the shape's core, and the commoner ones go round it.
pub fn arrange(picture: Picture, shape: Shape) -> Picture {
  var waiting = Costume.all.map(costume => (costume, picture.count(costume)))
  waiting.sort_by(((_, count)) => count)

  // Cells that mirror each other get one costume, as long as any has enough dancers left.
  var arranged = Picture.empty(), spare = List<Cell>()
  for twins in twins_from_the_core(shape) {
    if spare.is_empty()
        and edit waiting.first_where(((_, count)) => count >= twins.size) is some(group) {
      for cell in twins { arranged.paint(cell, group.0) }
      group.1 -= twins.size
    } else {
      spare.extend(twins)
    }
  }

  leftovers = waiting.flat_map(((costume, count)) => List.filled(count, costume))
  for i, costume in leftovers { arranged.paint(spare[i], costume) }
  arranged
}

// Groups the cells that are alike under the shape's symmetry.
fn twins_from_the_core(shape: Shape) -> List<List<Cell>> {
  var groups = Map<(Int, Int, Int), List<Cell>>()
  for index in 0..cell_count {
    cell = Cell.from_index(index)
    (x, y) = (cell.x - grid.length / 2, cell.y - grid.width / 2)
    depth = (remoteness(shape, F64(x), F64(y)) * 1000.0).round().to_int_clamped(0, 1_000_000)
    groups.get_or_insert((depth, y.abs(), x.abs()), []).push(cell)
  }

  groups.keys().sorted().filter_map(key => groups.get(key))
}

// How far a point is from the shape's core. It's measured from the middle of the section.
fn remoteness(shape: Shape, x: F64, y: F64) -> F64 {
  radius = (x * x + y * y).sqrt()
  match shape {
    :ranks => x.abs() + (x.abs() % 2.0) * 30.0 + (y.abs() / 6.0).floor() * 100.0
    :diamond => x.abs() / 1.5 + y.abs()
    :ring => ((x * x / 2.0 + y * y).sqrt() - 5.0).abs()
    :heart => {
      lift = 1.0 - y - 1.15 * (x.abs() * 2.2).sqrt()
      (x * x * 0.62 + (lift + 0.9) * (lift + 0.9)).sqrt()
    }
    :flower => radius / (1.0 + 0.4 * (6.0 * y.atan2(x)).cos())
    :wave => (y - 3.5 * (x * pi / 7.0).sin()).abs()
    :arrow => min(
      (x + y.abs() - 7.0).abs() + max(y.abs() - 5.0, 0.0) * 3.0,
      y.abs() * 1.2 + max(x - 7.0, 0.0) + max(-x - 8.0, 0.0) * 3.0,
    )
    :cross => (x.abs() / 1.5 - y.abs()).abs()
  }
}
