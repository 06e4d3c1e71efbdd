// How an edition is saved. It's read back through the same checks that any plan has to pass.
import json { Json }
import ./change { Beats }
import ./edition { Edition, Stamp }
import ./grid { Cell }
import ./picture { Picture }
import ./plan { Plan, Route }
import ./rhythm { Rhythm, Steps }
import ./show { Show }

// No parade gets near this, and a damaged file's number mustn't overflow as it's counted on from.
type Serial = Int where 1 <= it <= 1_000_000_000

pub data SavedEdition is Json {
  number: Serial,
  highest: Serial,
  opening: Picture,
  changes: List<SavedChange>,
  cards: List<SavedCard>,
}

pub data SavedChange is Json { formation_id: Int, picture: Picture, beats: Beats, rhythm: Rhythm }

// `start` is a cell's label. There's a route for each change, with a letter for each of the
// dancer's own steps until they arrive.
pub data SavedCard is Json { number: Int, edition: Int, start: Text, routes: List<Text> }

table Way | letter: u8 | dx: Int | dy: Int {
  forward | 'F'        | 1       | 0
  back    | 'B'        | -1      | 0
  left    | 'L'        | 0       | -1
  right   | 'R'        | 0       | 1
  wait    | 'W'        | 0       | 0
}

pub fn write(edition: Edition) -> SavedEdition {
  show = edition.show
  SavedEdition {
    number: edition.number,
    highest: edition.highest,
    opening: show.opening,
    changes: List.filled_by(show.changes.size, index => SavedChange {
      formation_id: edition.formation_ids[index],
      picture: show.changes[index].plan.to,
      beats: show.changes[index].allowed,
      rhythm: show.changes[index].rhythm,
    }),
    cards: List.filled_by(show.cast.size, dancer => SavedCard {
      number: edition.stamps[dancer].number,
      edition: edition.stamps[dancer].edition,
      start: show.cast[dancer].cell.label(),
      routes: show.changes.map(change => letters(change.plan.routes[dancer])),
    }),
  }
}

fn letters(route: Route) -> Text {
  var text = ""
  for step in 0..route.arrival() {
    (from, to) = (route.cells[step], route.cells[step + 1])
    way = Way.all.first_where(way => from.x + way.dx == to.x and from.y + way.dy == to.y)
      else panic("a plan has no leaps")
    text.push_char(Char(way.letter))
  }

  text
}

// Returns none if it's damaged or unsafe.
pub fn read(saved: SavedEdition) -> Edition? {
  var show = Show(saved.opening), cards = List<SavedCard>()
  if saved.cards.size != show.cast.size { return none }
  for place in show.cast {
    start = place.cell.label()
    cards.push(try saved.cards.first_where(card => card.start == start))
  }

  if cards.any(card => card.routes.size != saved.changes.size) { return none }
  var picture = copy saved.opening, places = copy show.cast
  for index, change in saved.changes {
    steps = try Steps.of(cards.map(card => card.routes[index].size).max() else 0)
    if change.rhythm.beats_for(steps) > change.beats { return none }
    var routes = List<Route>()
    for dancer, place in places {
      cells = try follow(place.cell, cards[dancer].routes[index])
      routes.push(Route { costume: place.costume, cells }.lasting(steps))
    }

    show.extend(
      try Plan.checked(picture, change.picture, steps, routes),
      change.rhythm,
      change.beats,
    )
    picture = change.picture
    places = routes.map(route => route.end())
  }

  formation_ids = saved.changes.map(change => change.formation_id)
  stamps = cards.map(card => Stamp { number: card.number, edition: card.edition })
  Edition.checked(saved.number, saved.highest, show, formation_ids, stamps)
}

fn follow(start: Cell, text: Str) -> List<Cell>? {
  var cell = start, cells: List<Cell> = [start]
  for letter in text.bytes {
    way = try Way.all.first_where(way => way.letter == letter)
    cell = try grid.cell_at(cell.x + way.dx, cell.y + way.dy)
    cells.push(cell)
  }

  cells
}
