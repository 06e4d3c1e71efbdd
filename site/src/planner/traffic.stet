// Keeps who is where after each step, so that the planner can price a move by whom it would hit.
import ../rules/costume { Costume }
import ../rules/grid { CellIndex, cell_count }
import ../rules/rhythm { Steps }

// A dancer's cell before the first step, and then after each.
pub type Track = List<CellIndex>

// A dancer gains weight with each collision, and the heavier they are, the more it costs to hit
// them. So two who keep meeting turn to push someone else, who may have room to give way. One who
// is pinned keeps a handed-out route, and doesn't choose.
pub data Walker { costume: Costume, track: Track, weight: i32 = 1, is_pinned: Bool = false }

pub type Traffic {
  pub readonly steps: Steps,
  // The weight that stands in each cell after each step.
  standing: List<i32>,
  // The weight that leaves each cell in each step, by each of the ways out.
  leaving: List<i32>,
  // How often each cell has been fought over after each step.
  grudges: List<i32>,
}

// Waiting counts as a way out.
const way_count = 5

pub fn Traffic.new(steps: Steps, walkers: [Walker]) -> Traffic {
  slots = (steps + 1) * cell_count
  var traffic = Traffic {
    steps,
    standing: List.filled(slots, 0),
    leaving: List.filled(slots * way_count, 0),
    grudges: List.filled(slots, 0),
  }

  for walker in walkers { traffic.add(walker) }
  traffic
}

fn slot(step: Int, cell: CellIndex) -> Int { step * cell_count + cell }

fn exit(step: Int, from: CellIndex, to: CellIndex) -> Int {
  way = match to - from {
    0 => 0
    1 => 1
    -1 => 2
    else => if to > from { 3 } else { 4 }
  }

  slot(step, from) * way_count + way
}

pub fn Traffic.add(edit self, walker: Walker) { @tally(walker.track, walker.weight) }

pub fn Traffic.remove(edit self, walker: Walker) { @tally(walker.track, -walker.weight) }

fn Traffic.tally(edit self, track: [CellIndex], weight: i32) {
  for step in 1..track.size {
    @standing[slot(step, track[step])] += weight
    @leaving[exit(step, track[step - 1], track[step])] += weight
  }
}

pub fn Traffic.standing_at(self, step: Int, cell: CellIndex) -> i32 { @standing[slot(step, cell)] }

// The weight that takes the same step the other way.
pub fn Traffic.oncoming(self, step: Int, from: CellIndex, to: CellIndex) -> i32 {
  if from == to { 0 } else { @leaving[exit(step, to, from)] }
}

pub fn Traffic.grudge(self, step: Int, cell: CellIndex) -> i32 { @grudges[slot(step, cell)] }

fn Traffic.collides_at(self, walker: Walker, step: Int) -> Bool {
  (from, to) = (walker.track[step - 1], walker.track[step])
  @standing_at(step, to) > walker.weight or @oncoming(step, from, to) > 0
}

// This is for a walker who has been added.
pub fn Traffic.collides(self, walker: Walker) -> Bool {
  for step in 1..=@steps {
    if @collides_at(walker, step) { return true }
  }

  false
}

pub fn Traffic.hold_grudges(edit self, walker: Walker) {
  for step in 1..=@steps {
    if @collides_at(walker, step) { @grudges[slot(step, walker.track[step])] += 1 }
  }
}
