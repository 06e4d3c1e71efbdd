// The painting tools, and the stroke that's being made. Nothing is saved until the stroke ends.
import ../rules/grid { Cell }
import ../rules/parade { Formation }
import ../rules/stroke { Mirrors, Stroke, Tool }
import ./player
import ./studio

// `pointer` is none for a stroke that's made with the keys.
data Gesture { stroke: Stroke, pointer: Int?, formation: Formation }

pub var tool = Tool.brush(:gold)
pub var mirrors = Mirrors {}
pub var cursor = Cell { x: grid.length / 2, y: grid.width / 2 }

var gesture: Gesture? = none

// A stroke is dropped if the show starts, or if its formation changes under it, as by Undo.
live is_stale =
  @gesture is some(gesture) and (player.is_watching or gesture.formation != studio.formation)

task drop_stale_stroke {
  run while @is_stale

  @gesture = none
}

pub live is_drawing = @gesture is not none and not @is_stale

// The picture with the stroke so far.
pub live picture = if @is_drawing and @gesture is some(gesture) {
  gesture.stroke.picture
} else {
  studio.formation.picture
}

pub fn choose(chosen: Tool) {
  player.stop()
  cancel()
  @tool = chosen
}

pub fn set_mirrors(chosen: Mirrors) { @mirrors = chosen }

pub fn cancel() { @gesture = none }

// A second finger is ignored while the first is down.
fn is_another_pointer(pointer: Int?) -> Bool {
  @gesture is some(gesture) and gesture.pointer != pointer
}

pub fn press(cell: Cell, pointer: Int?) {
  if is_another_pointer(pointer) and @gesture?.pointer is not none { return }
  @cursor = cell
  @gesture = Stroke.begin(studio.formation.picture, @tool, @mirrors, cell)
    .map(stroke => Gesture { stroke, pointer, formation: studio.formation })
}

pub fn point_at(cell: Cell, pointer: Int?) {
  if is_another_pointer(pointer) or cell == @cursor { return }
  @cursor = cell
  if edit @gesture is some(gesture) { gesture.stroke.reach(cell) }
}

pub fn release(pointer: Int?) {
  if is_another_pointer(pointer) or not @is_drawing { return }
  if @gesture.take() is some(gesture) { studio.set_picture(gesture.stroke.finish()) }
}

pub fn move_cursor(dx: Int, dy: Int) {
  point_at(grid.nearest_cell(@cursor.x + dx, @cursor.y + dy), none)
}

// The mover takes one press to pick a dancer up, and another to put them down.
pub fn press_enter() {
  if @is_drawing { return release(none) }
  press(@cursor, none)
  if @tool != :mover { release(none) }
}
