// Slow, plain models of how dancers should be matched to places. They share no code with the
// planner.
import ../rules/helpers { placed }

fn cells_in(picture: Picture, costume: Costume) -> List<Cell> {
  picture.places().filter(place => place.costume == costume).map(place => place.cell)
}

// The fewest steps in which everyone could reach a place, if nobody were in anyone's way.
pub fn fewest_steps(from: Picture, to: Picture) -> Int {
  var steps = 0
  for costume in Costume.all {
    while not can_place_all(cells_in(from, costume), cells_in(to, costume), steps) { steps += 1 }
  }

  steps
}

fn can_place_all(starts: [Cell], goals: [Cell], steps: Int) -> Bool {
  var holders = List<Cell?>.filled(goals.size, none)
  for start in starts {
    var is_tried = List.filled(goals.size, false)
    if not find_place(start, goals, steps, edit holders, edit is_tried) { return false }
  }

  true
}

// A dancer takes a place that's within reach, if it's free or its holder can find another.
fn find_place(
  start: Cell,
  goals: [Cell],
  steps: Int,
  edit holders: [Cell?],
  edit is_tried: [Bool],
) -> Bool {
  for i, goal in goals {
    if is_tried[i] or start.distance(goal) > steps { continue }
    is_tried[i] = true
    if holders[i] is some(holder)
        and not find_place(holder, goals, steps, edit holders, edit is_tried) {
      continue
    }

    holders[i] = start
    return true
  }

  false
}

// The least that the walks' fourth powers can add up to, if none is longer than `steps`.
pub fn least_effort(from: Picture, to: Picture, steps: Int) -> Int {
  Costume.all.sum(costume => {
    try_every_way(cells_in(from, costume), cells_in(to, costume), steps)
      else panic("that's too few steps")
  })
}

fn try_every_way(starts: [Cell], goals: [Cell], steps: Int) -> Int? {
  start = starts.first() else return 0
  goals
    .filter(goal => start.distance(goal) <= steps)
    .filter_map(goal => {
      rest = try try_every_way(starts[1..], goals.filter(other => other != goal), steps)
      start.distance(goal).pow(4) + rest
    })
    .min()
}

expect fewest_steps(placed("A6 C4 D2"), placed("A1 C4 D1")) == 4
expect least_effort(placed("A6 C4 D2"), placed("A1 C4 D1"), 4) == 3 * 256
expect least_effort(placed("A6 C4 D2"), placed("A1 C4 D1"), 5) == 625 + 0 + 1
