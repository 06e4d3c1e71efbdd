// How an edition is saved. It's read back through the same checks that any plan has to pass.
import format { Flat }
import json { Json }
import ./change { Beats }
import ./edition { Edition, Stamp, has_whole_cards, max_number }
import ./grid { Cell }
import ./picture { Picture }
import ./plan { Plan, Route }
import ./rhythm { Rhythm, Steps }
import ./show { Show }

type Serial = Int where 1 <= it <= max_number

pub data SavedEdition {
  number: Serial,
  highest: Serial,
  opening_id: Int? = none,
  opening: Picture,
  changes: List<ChangeInto>,
  cards: List<SavedCard>,
  dropout_show: SavedShow? = none,
}

// Files have always had that show under this name, though it's no card to reprint.
SavedEdition is Json { dropout_show as "draft" }

// `picture` is the one that it leads to.
pub data SavedChange is Json { picture: Picture, beats: Beats, rhythm: Rhythm }

// A handed-out change also names its formation. In the file, all four fields are in one object.
pub data ChangeInto is Json { formation_id: Int, change: Flat<SavedChange> }

// `start` is a cell's label. There's a route for each change, with a letter for each of the
// dancer's own steps until they arrive.
pub data SavedCard is Json { number: Int, edition: Int, start: Text, routes: List<Text> }

// A show whose cards have no numbers. Each dancer's routes are as on a card, in the cast's order.
pub data SavedShow { opening: Picture, changes: List<SavedChange>, routes: List<List<Text>> }

SavedShow is Json { changes as "legs" }

table Way | letter: u8 | dx: Int | dy: Int {
  forward | 'F'        | 1       | 0
  back    | 'B'        | -1      | 0
  left    | 'L'        | 0       | -1
  right   | 'R'        | 0       | 1
  wait    | 'W'        | 0       | 0
}

pub fn write(edition: Edition) -> SavedEdition {
  show = write_show(edition.show)
  SavedEdition {
    number: edition.number,
    highest: edition.highest,
    opening_id: edition.opening_id,
    opening: show.opening,
    changes: List.filled_by(show.changes.size, index => ChangeInto {
      formation_id: edition.formation_ids[index],
      change: Flat(show.changes[index]),
    }),
    cards: List.filled_by(show.routes.size, dancer => SavedCard {
      number: edition.stamps[dancer].number,
      edition: edition.stamps[dancer].edition,
      start: edition.show.cast[dancer].cell.label(),
      routes: show.routes[dancer],
    }),
    dropout_show: edition.dropout_show.map(other => write_show(other)),
  }
}

fn write_show(show: Show) -> SavedShow {
  SavedShow {
    opening: show.opening,
    changes: show.changes.map(change => SavedChange {
      picture: change.plan.to,
      beats: change.allowed,
      rhythm: change.rhythm,
    }),
    routes: List.filled_by(show.cast.size, dancer => {
      show.changes.map(change => letters(change.plan.routes[dancer]))
    }),
  }
}

fn letters(route: Route) -> Text {
  var text = ""
  for step in 0..route.arrival() {
    (from, to) = (route.cells[step], route.cells[step + 1])
    way = Way.all.first_where(way => from.x + way.dx == to.x and from.y + way.dy == to.y)
      else panic("a plan has no leaps")
    text.push_char(Char(way.letter))
  }

  text
}

// Returns none if it's damaged or unsafe.
pub fn read(saved: SavedEdition) -> Edition? {
  var cards = List<SavedCard>()
  for place in Show(saved.opening).cast {
    start = place.cell.label()
    cards.push(try saved.cards.first_where(card => card.start == start))
  }

  if cards.size != saved.cards.size { return none }
  changes = saved.changes.map(into => into.change.value)
  routes = cards.map(card => card.routes)
  show = try read_show(SavedShow { opening: saved.opening, changes, routes })
  formation_ids = saved.changes.map(into => into.formation_id)
  stamps = cards.map(card => Stamp { number: card.number, edition: card.edition })
  handed_out =
    try Edition.checked(saved.number, saved.highest, show, saved.opening_id, formation_ids, stamps)
  dropout_show = saved.dropout_show else return handed_out
  handed_out.with_dropout_show(try read_show(dropout_show))
}

fn read_show(saved: SavedShow) -> Show? {
  var show = Show(saved.opening)
  if saved.routes.size != show.cast.size { return none }
  if saved.routes.any(texts => texts.size != saved.changes.size) { return none }
  var picture = copy saved.opening, places = copy show.cast
  for index, change in saved.changes {
    steps = try Steps.of(saved.routes.map(texts => texts[index].size).max() else 0)
    if change.rhythm.beats_for(steps) > change.beats { return none }
    var routes = List<Route>()
    for dancer, place in places {
      cells = try follow(place.cell, saved.routes[dancer][index])
      routes.push(Route { costume: place.costume, cells }.lasting(steps))
    }

    show.extend(
      try Plan.checked(picture, change.picture, steps, routes),
      change.rhythm,
      change.beats,
    )
    picture = change.picture
    places = routes.map(route => route.end())
  }

  if not has_whole_cards(show) { return none }
  show
}

fn follow(start: Cell, text: Str) -> List<Cell>? {
  var cell = start, cells: List<Cell> = [start]
  for letter in text.bytes {
    way = try Way.all.first_where(way => way.letter == letter)
    cell = try grid.cell_at(cell.x + way.dx, cell.y + way.dy)
    cells.push(cell)
  }

  cells
}
