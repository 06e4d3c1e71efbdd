import ./costume { Costume }
import ./grid { Cell, Column, Lane }
import ./parade { Formation, Parade }
import ./picture { Picture }
import ./plan { Route }
import ./rhythm { Rhythm }

// Reads a picture whose lanes are separated by slashes, such as "Y.G/.B".
pub fn drawn(lanes: Str) -> Picture {
  Picture.from_lines(lanes.split('/').map(lane => Text(lane))) else panic("that isn't a picture")
}

// Reads a picture from where each costume's dancers stand, such as "A17 G9".
pub fn placed(gold: Str, green: Str = "", blue: Str = "") -> Picture {
  var picture = Picture.empty()
  for i, labels in [gold, green, blue] {
    for label in labels.words() {
      rank = label[1..].to_int() else panic("that isn't a rank")
      picture.paint(Cell { x: 21 - rank, y: Int(label[0] - 'A') }, Costume.all[i])
    }
  }

  picture
}

// Builds a route from the x and y of each of its cells.
pub fn route(costume: Costume, cells: [(Column, Lane)]) -> Route {
  Route { costume, cells: cells.map(((x, y)) => Cell { x, y }) }
}

// A parade at a step a beat, with four beats for each change.
pub fn parade_of(pictures: [Str]) -> Parade {
  formations = List.filled_by(pictures.size, i => Formation {
    id: i + 1,
    name: "",
    picture: drawn(pictures[i]),
    beats: 4,
  })

  Parade { title: "Test", formations, rhythm: Rhythm { pace: 1, march_gap: 4 } }
}
