// The part of the stage that shows a formation and takes strokes. It's drawn inside an <svg>.
import ../rules/grid { Cell }
import ../state/easel
import ./figures { Dancer }

pub view Painting() {
  live under_cursor = easel.picture.at(easel.cursor)?.label else "empty"

  <Rulers/>
  for place in easel.picture.places() key place.cell.index() {
    <Dancer costume={place.costume} x={F64(place.cell.x)} y={F64(place.cell.y)}/>
  }
  <rect
    class="canvas"
    class.moving={easel.tool == :mover}
    x="-0.5"
    y="-0.5"
    width={grid.length}
    height={grid.width}
    tabindex="0"
    role="application"
    aria-label="Formation grid"
    aria-description="The arrow keys choose a cell, and Enter uses the tool."
    on.pointerdown={if event.button == 0 { easel.press(cell_under(event), event.id) }}
    on.pointermove={easel.point_at(cell_under(event), event.id)}
    on.pointerup={easel.release(event.id)}
    on.pointercancel={easel.cancel()}
    on.blur={easel.cancel()}
    on.keydown.left.prevent={easel.move_cursor(-1, 0)}
    on.keydown.right.prevent={easel.move_cursor(1, 0)}
    on.keydown.up.prevent={easel.move_cursor(0, -1)}
    on.keydown.down.prevent={easel.move_cursor(0, 1)}
    on.keydown.enter.prevent={if not event.repeat { easel.press_enter() }}
    on.keydown.escape={easel.cancel()}
  />
  <g class="cursor">
    for i, cell in cursor_cells() key i {
      <rect x={F64(cell.x) - 0.5} y={F64(cell.y) - 0.5} width="1" height="1" rx="0.15"/>
    }
    <text role="status" x="10" y="12.92">"{easel.cursor.label()}, {@under_cursor}"</text>
  </g>
}

fn cursor_cells() -> List<Cell> {
  if easel.tool == :mover { [easel.cursor] } else { easel.mirrors.images(easel.cursor) }
}

fn cell_under(event: PointerEvent) -> Cell {
  x = (event.x / event.width * F64(grid.length)).floor().to_int_clamped(0, grid.length - 1)
  y = (event.y / event.height * F64(grid.width)).floor().to_int_clamped(0, grid.width - 1)
  Cell { x, y }
}

// The section's outline, with the letters and numbers that the cards name places by.
view Rulers() {
  <g class="rulers" aria-hidden="true">
    <rect x="-0.5" y="-0.5" width={grid.length} height={grid.width} rx="0.15"/>
    for y in 0..grid.width { <text x="-0.95" y={y}>{grid.lane_letter(y)}</text> }
    for x in 0..grid.length { <text x={x} y="-0.85">"{grid.rank_number(x)}"</text> }
    <path d="M20.8 5.3l0.45 0.7l-0.45 0.7"/>
  </g>
}
