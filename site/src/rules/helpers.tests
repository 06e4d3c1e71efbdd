import ./costume { Costume }
import ./grid { Cell, Column, Lane }
import ./picture { Picture }
import ./plan { Route }

// Reads a picture whose lanes are separated by slashes, such as "Y.G/.B".
pub fn drawn(lanes: Str) -> Picture {
  Picture.from_lines(lanes.split('/').map(lane => Text(lane))) else panic("that isn't a picture")
}

// Builds a route from the x and y of each of its cells.
pub fn route(costume: Costume, cells: [(Column, Lane)]) -> Route {
  Route { costume, cells: cells.map(((x, y)) => Cell { x, y }) }
}
