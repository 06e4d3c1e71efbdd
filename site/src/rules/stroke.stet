// One gesture on a picture, from the press to the release.
import ./costume { Costume }
import ./grid { Cell }
import ./picture { Picture }

pub type Tool = brush(Costume) | eraser | mover

// Mirrors repeat what's painted or erased, as seen on the screen.
pub data Mirrors { left_right: Bool = false, top_bottom: Bool = false }

pub type Stroke {
  pub readonly tool: Tool,
  mirrors: Mirrors,
  original: Picture,
  pub readonly picture: Picture,
  first: Cell,
  last: Cell,
  has_moved: Bool = false,
}
  // Moving a dancer never changes the counts.
  claim if @tool == :mover {
    every costume: Costume { @picture.count(costume) == @original.count(costume) }
  }

// Returns none for the mover, if there's nobody in the cell to pick up.
pub fn Stroke.begin(picture: Picture, tool: Tool, mirrors: Mirrors, cell: Cell) -> Stroke? {
  claim if result is some(stroke) { stroke.tool == tool and stroke.original == picture }

  if tool == :mover and picture.at(cell) is none { return none }
  var stroke = Stroke { tool, mirrors, original: picture, picture, first: cell, last: cell }
  stroke.reach(cell)
  stroke
}

pub fn Stroke.reach(edit self, cell: Cell) {
  claim @tool == old @tool and @original == old @original

  match @tool {
    :brush(costume) => @paint_line(cell, costume)
    :eraser => @paint_line(cell, none)
    :mover => {
      @picture = @original
      @picture.exchange(@first, cell)
    }
  }

  @has_moved = @has_moved or cell != @first
  @last = cell
}

// A tap of the brush on a dancer who already wears its costume takes them away.
pub fn Stroke.finish(take self) -> Picture {
  claim if old @tool == :mover { result == old @picture }

  if @tool is :brush(costume) and not @has_moved and @original.at(@first) == costume {
    @paint_line(@first, none)
  }

  @picture
}

// A quick pointer skips cells, so this fills in the line from the last one.
fn Stroke.paint_line(edit self, to: Cell, ink: Costume?) {
  proved require @tool != :mover

  (dx, dy) = (to.x - @last.x, to.y - @last.y)
  parts = max(max(dx.abs(), dy.abs()), 1)
  for part in 0..=parts {
    x = @last.x + (2 * dx * part + parts).floor_div(2 * parts)
    y = @last.y + (2 * dy * part + parts).floor_div(2 * parts)
    for cell in @mirrors.images(Cell { x, y }) { @picture.paint(cell, ink) }
  }
}

// The cell and its reflections, which may repeat.
pub fn Mirrors.images(self, cell: Cell) -> List<Cell> {
  x = if @left_right { grid.length - 1 - cell.x } else { cell.x }
  y = if @top_bottom { grid.width - 1 - cell.y } else { cell.y }
  [cell, Cell { x, y: cell.y }, Cell { x: cell.x, y }, Cell { x, y }]
}
