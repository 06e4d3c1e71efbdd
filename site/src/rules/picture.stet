// A picture says which costume stands in each cell of the section.
import ./costume { Costume }
import ./grid { Cell, cell_count }

pub data Picture { cells: List<Costume?> } where cells.size == cell_count

// One dancer's spot in a picture.
pub data Place { cell: Cell, costume: Costume }

pub fn Picture.empty() -> Picture { Picture { cells: List.filled(cell_count, none) } }

pub fn Picture.at(self, cell: Cell) -> Costume? { @cells[cell.index()] }

// Painting with none clears the cell.
pub fn Picture.paint(edit self, cell: Cell, costume: Costume?) {
  claim @at(cell) == costume
  claim every other: Cell { other == cell or @at(other) == (old self).at(other) }

  @cells[cell.index()] = costume
}

pub fn Picture.erased(take self, cell: Cell) -> Picture {
  claim every other: Cell {
    result.at(other) == if other == cell { none } else { (old self).at(other) }
  }

  @paint(cell, none)
  self
}

// Exchanges what stands in two cells, either of which may be empty.
pub fn Picture.exchange(edit self, a: Cell, b: Cell) {
  claim every costume: Costume { @count(costume) == (old self).count(costume) }

  @cells.swap(a.index(), b.index())
}

pub fn Picture.count(self, costume: Costume) -> Int { @cells.count(worn => worn == costume) }

pub fn Picture.dancer_count(self) -> Int { @cells.count(worn => worn is not none) }

// Whether these places are just the picture's: each in the right costume, and none left out.
pub spec fn fills(places: [Place], picture: Picture) -> Bool {
  (every place in places { picture.at(place.cell) == place.costume }) and every cell: Cell {
    picture.at(cell) is none or any place in places { place.cell == cell }
  }
}

// Whether these places are just the picture's, with nobody listed twice.
pub spec fn is_roster(places: [Place], picture: Picture) -> Bool {
  fills(places, picture) and places.all_distinct(place => place.cell)
}

// A roster has as many dancers in each costume as the picture is said to have.
pub proof fn counts_agree(places: [Place], picture: Picture, costume: Costume) {
  require is_roster(places, picture)
  claim places.count(place => place.costume == costume) == picture.count(costume)

  // Take the last dancer out of both, until nobody is left.
  if places.last() is some(last) {
    spec rest = without(picture, last.cell)
    counts_agree(places[..places.size - 1], rest, costume)
  } else {
    prove places.size == 0
    prove every cell: Cell { picture.at(cell) is none }
    prove every index, worn in picture.cells { worn is none } by {
      prove picture.at(Cell.from_index(index)) is none
    }
  }
}

spec fn without(picture: Picture, cell: Cell) -> Picture {
  Picture { cells: picture.cells.with_item_at(cell.index(), none) }
}

// Lists everyone in the picture, lane by lane.
pub fn Picture.places(self) -> List<Place> {
  claim is_roster(result, self)

  var places = List<Place>()
  for index, worn in @cells {
    if worn is some(costume) { places.push(Place { cell: Cell.from_index(index), costume }) }
  }

  places
}

// Writes a line for each lane, with a costume's letter for a dancer and a dot for an empty cell.
pub fn Picture.lines(self) -> List<Text> {
  var lines = List.filled(grid.width, Text(""))
  for index, worn in @cells {
    lines[index / grid.length].push_char(Char(worn?.letter else '.'))
  }

  lines
}

// Reads what `lines` writes. Cells that the lines don't reach are empty.
pub fn Picture.from_lines(lines: [Text]) -> Picture? {
  var picture = Picture.empty()
  for y, line in lines {
    for x, letter in line.bytes {
      cell = try grid.cell_at(x, y)
      if letter == '.' { continue }
      picture.paint(cell, try Costume.all.first_where(costume => costume.letter == letter))
    }
  }

  picture
}

// A saved picture is its lines, which are short and can be read by eye.
pub Picture is StandIn {
  rejection = "must be up to 13 lines of up to 21 costume letters or dots"

  fn stand_in(self) -> List<Text> { @lines() }

  fn from_stand_in(take lines: List<Text>) -> Picture? { Picture.from_lines(lines) }
}
