// The section's grid. It travels with the dancers, toward greater x, so a dancer's left is toward
// smaller y.

pub const length = 21
pub const width = 13
pub const cell_count = length * width

pub type Column = Int where 0 <= it < length
pub type Lane = Int where 0 <= it < width
pub type CellIndex = Int where 0 <= it < cell_count

pub data Cell { x: Column, y: Lane }

// Returns none for a place that's outside the section.
pub fn cell_at(x: Int, y: Int) -> Cell? { Cell { x: try Column.of(x), y: try Lane.of(y) } }

pub fn Cell.from_index(index: CellIndex) -> Cell {
  claim result.index() == index

  Cell { x: index % length, y: index / length }
}

pub fn Cell.index(self) -> CellIndex { @y * length + @x }

// Dancers don't step diagonally, so this is the fewest steps between two cells.
pub fn Cell.distance(self, other: Cell) -> Int { (@x - other.x).abs() + (@y - other.y).abs() }

// Returns the section's nearest cell to a place that may be outside it.
pub fn nearest_cell(x: Int, y: Int) -> Cell {
  Cell { x: x.clamp(0, length - 1), y: y.clamp(0, width - 1) }
}

// Lanes are lettered from the dancers' left.
pub fn lane_letter(y: Lane) -> Text { "{Char(u8(65 + y))}" }

// Ranks are numbered from the front.
pub fn rank_number(x: Column) -> Int { length - x }

pub fn Cell.label(self) -> Text { "{lane_letter(@y)}{rank_number(@x)}" }

expect Cell { x: 20, y: 0 }.label() == "A1"
expect Cell { x: 0, y: 12 }.label() == "M21"
expect nearest_cell(-3, 40) == Cell { x: 0, y: 12 }
expect cell_at(21, 0) is none and cell_at(0, -1) is none
