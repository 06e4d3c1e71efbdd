// What a dancer's card tells them to do. Its directions are the dancer's own, facing down the
// avenue.
import ./change { Change, Spot }
import ./plan { is_cut_from, skipping }
import ./show { Show, is_without }

// A dancer who waits has further to go, and one who holds has arrived.
pub table Move | sign: Str | meaning: Str          | dx: Int | dy: Int {
  march        | "▲"       | "march with everyone" | 1       | 0
  forward      | "↑"       | "step forward"        | 1       | 0
  back         | "↓"       | "step back"           | -1      | 0
  left         | "←"       | "step left"           | 0       | -1
  right        | "→"       | "step right"          | 0       | 1
  wait         | "○"       | "wait"                | 0       | 0
  hold         | "·"       | "samba in place"      | 0       | 0
}

pub fn move_on(change: Change, dancer: Size, count: Size) -> Move {
  require dancer < change.plan.routes.size and count < change.counts()

  // Whoever follows their card is always where the plan has them.
  spec here = change.spot(dancer, count)
  claim change.spot(dancer, count + 1) == Spot { x: here.x + result.dx, y: here.y + result.dy }
  claim (result == :march) == change.rhythm.marches_on(count)

  // A dancer is told to samba in place just when they have no more steps of their own to take.
  spec route = change.plan.routes[dancer]
  spec has_arrived = every step in change.rhythm.free_counts(count)..route.cells.size {
    route.cells[step] == route.end().cell
  }

  claim (result == :hold) == (result != :march and has_arrived)

  if change.rhythm.marches_on(count) { return :march }
  cells = change.plan.routes[dancer].cells
  step = change.rhythm.free_counts(count)
  if step >= change.plan.steps { return :hold }
  (from, to) = (cells[step], cells[step + 1])
  if to.x != from.x {
    return if to.x > from.x { :forward } else { :back }
  }

  if to.y != from.y {
    return if to.y > from.y { :right } else { :left }
  }

  if cells[step..].all(cell => cell == from) { :hold } else { :wait }
}

// One move for each count of the change.
pub fn moves(change: Change, dancer: Size) -> List<Move> {
  require dancer < change.plan.routes.size
  claim result.size == change.counts()
  claim every count, move in result { move == move_on(change, dancer, count) }

  // However far they've read, the card has taken them to where the plan has them.
  claim every done in 0..=result.size {
    change.spot(dancer, done).x == change.spot(dancer, 0).x + result[..done].sum(move => move.dx)
      and change.spot(dancer, done).y
        == change.spot(dancer, 0).y + result[..done].sum(move => move.dy)
  }

  List.filled_by(change.counts(), count => move_on(change, dancer, count))
}

// Taking one dancer out of an accepted change alters no move on anyone else's card.
pub proof fn keeps_its_moves(change: Change, whole: Change, gone: Size, dancer: Size) {
  require is_without(change, whole, gone)
    and whole.is_accepted()
    and dancer < change.plan.routes.size

  spec before = skipping(gone, dancer)
  claim moves(change, dancer) == moves(whole, before)

  prove every count in 0..change.counts() {
    move_on(change, dancer, count) == move_on(whole, before, count)
  } by {
    keeps_its_move(change, dancer, whole, before, count)
  }
}

proof fn keeps_its_move(change: Change, dancer: Size, whole: Change, before: Size, count: Size) {
  require dancer < change.plan.routes.size and before < whole.plan.routes.size
  require change.rhythm == whole.rhythm and count < change.counts() and count < whole.counts()

  spec cut = change.plan.routes[dancer]
  spec route = whole.plan.routes[before]

  require is_cut_from(cut, route)

  claim move_on(change, dancer, count) == move_on(whole, before, count)

  spec from = change.rhythm.free_counts(count)
  prove change.spot(dancer, count) == whole.spot(before, count)
  prove change.spot(dancer, count + 1) == whole.spot(before, count + 1)
  prove every step, cell in cut.cells { cell == route.cells[step] }
  prove (every step in from..cut.cells.size { cut.cells[step] == cut.end().cell })
    == every step in from..route.cells.size { route.cells[step] == route.end().cell }
}

// The dancer's own steps in words, such as "3 left, wait 1, 2 forward".
pub fn summary(all_moves: [Move]) -> Text {
  var runs = List<(Move, Int)>()
  for move in all_moves {
    if move is :march | :hold { continue }
    if edit runs.last() is some(run) and run.0 == move { run.1 += 1 } else { runs.push((move, 1)) }
  }

  if runs.is_empty() { return "Keep your place" }
  runs
    .map(((move, times)) => if move == :wait { "wait {times}" } else { "{times} {move.name}" })
    .join(", ")
}

// Cards stop before the first change that isn't accepted, since its counts would be wrong.
pub fn printable_changes(show: Show) -> Size {
  claim result <= show.changes.size
  claim every index in 0..result { show.changes[index].is_accepted() }
  claim result == show.changes.size or not show.changes[result].is_accepted()

  show.changes.find_where(change => not change.is_accepted()) else show.changes.size
}
