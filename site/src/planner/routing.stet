// Finds one dancer's cheapest track through everyone else's.
import ../rules/grid { Cell, CellIndex, cell_count }
import ./traffic { Track, Traffic }

// A wait costs less than a step, so a dancer would rather let someone pass than walk round them.
const step_price: i32 = 8
const wait_price: i32 = 1

// Setting off in a new direction adds a line to the dancer's card.
const turn_price: i32 = 3

// These two were tuned on solid blocks that trade places, which are the hardest changes to plan.
const grudge_price: i32 = 50
pub const haggling_price: i32 = 15

// No detour costs as much as this.
pub const forbidding_price: i32 = 100_000

const unreached: i32 = 1_000_000_000

// For each cell, the cells from which a step or a wait leads to it.
const approaches: List<List<CellIndex>> = List.filled_by(cell_count, index => around(index))

fn around(index: CellIndex) -> List<CellIndex> {
  cell = Cell.from_index(index)
  [(0, 0), (-1, 0), (1, 0), (0, -1), (0, 1)].filter_map(
    ((dx, dy)) => grid.cell_at(cell.x + dx, cell.y + dy)?.index()
  )
}

// The two cells have to be within the traffic's steps of each other.
pub fn cheapest_track(
  traffic: Traffic,
  start: CellIndex,
  goal: CellIndex,
  collision_price: i32,
) -> Track {
  (from_start, to_goal) = (distances_to(start), distances_to(goal))
  var came_from = List<CellIndex>.filled((traffic.steps + 1) * cell_count, start)
  var prices = List.filled(cell_count, unreached), next_prices = List.filled(cell_count, unreached)
  prices[start] = 0

  for step in 1..=traffic.steps {
    next_prices.fill(unreached)
    for cell in 0..cell_count {
      if from_start[cell] > step or to_goal[cell] > traffic.steps - step { continue }
      rent = traffic.standing_at(step, cell) * collision_price
        + traffic.grudge(step, cell) * grudge_price
      for from in approaches[cell] {
        if prices[from] == unreached { continue }
        footwork = footwork_price(came_from[(step - 1) * cell_count + from], from, cell, goal)
        price =
          prices[from] + rent + footwork + traffic.oncoming(step, from, cell) * collision_price
        if price < next_prices[cell] {
          next_prices[cell] = price
          came_from[step * cell_count + cell] = from
        }
      }
    }

    swap(edit prices, edit next_prices)
  }

  trace_back(came_from, traffic.steps, goal)
}

fn distances_to(cell: CellIndex) -> List<i32> {
  List.filled_by(cell_count, other => i32(Cell.from_index(cell).distance(Cell.from_index(other))))
}

fn footwork_price(before: CellIndex, from: CellIndex, to: CellIndex, goal: CellIndex) -> i32 {
  if to == from {
    return if to == goal { 0 } else { wait_price }
  }

  if to - from == from - before { step_price } else { step_price + turn_price }
}

fn trace_back(came_from: [CellIndex], steps: Size, goal: CellIndex) -> Track {
  var track = List<CellIndex>.filled(steps + 1, goal)
  for step in reverse 0..steps {
    track[step] = came_from[(step + 1) * cell_count + track[step + 1]]
  }

  track
}
