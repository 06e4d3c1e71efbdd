// The planner's guesses at who goes where, which ignore who's in the way.
import graph
import ../rules/costume { Costume }
import ../rules/grid { Cell }
import ../rules/picture { Picture, Place }
import ../rules/plan { Route }

pub data Trip { start: Place, goal: Cell }

// Gives each dancer a place of their own costume.
pub data Matching { trips: List<Trip> }

pub fn Matching.longest_walk(self) -> Int {
  @trips.map(trip => trip.start.cell.distance(trip.goal)).max() else 0
}

const corner_to_corner = (grid.length - 1) + (grid.width - 1)

// This is more than a whole section's trips can cost, so it's only paid if there's no other way.
const too_far_cost = grid.cell_count * corner_to_corner.pow(4) + 1

// The first matching is the cheapest of all, and each of the others is the cheapest that's quicker
// than the one before it. None is quicker than the last. The pictures' counts have to match.
pub fn ever_quicker(from: Picture, to: Picture) -> List<Matching> {
  var matchings = List<Matching>(), limit = corner_to_corner
  while limit >= 0 {
    matching = cheapest_within(from, to, limit) else break
    limit = matching.longest_walk() - 1
    matchings.push(matching)
  }

  matchings
}

// Returns none if someone has to walk further than the limit.
fn cheapest_within(from: Picture, to: Picture, limit: Int) -> Matching? {
  var trips = List<Trip>()
  for costume in Costume.all {
    starts = from.places().filter(place => place.costume == costume)
    goals = to.places().filter(place => place.costume == costume)
    costs = starts.flat_map(start => goals.map(goal => cost(start.cell.distance(goal.cell), limit)))
    for i, chosen in graph.min_cost_assignment(starts.size, goals.size, costs) {
      goal = goals[chosen else panic("the counts don't match")]
      if starts[i].cell.distance(goal.cell) > limit { return none }
      trips.push(Trip { start: starts[i], goal: goal.cell })
    }
  }

  Matching { trips }
}

// One long walk costs more than many short ones.
fn cost(walk: Int, limit: Int) -> u32 {
  u32(if walk > limit { too_far_cost } else { walk.pow(4) })
}

// Giving up a route costs more than a whole section's walks, and walking too far more than giving
// up every route.
const giving_up_cost = grid.cell_count * corner_to_corner.pow(2) + 1
const out_of_reach_cost = (grid.cell_count + 1) * giving_up_cost

// As many of these routes as can be kept, if everyone else is to have a place within the limit.
// Returns none if giving them all up wouldn't be enough.
pub fn keepable(from: Picture, to: Picture, routes: [Route], limit: Int) -> List<Route>? {
  var kept = List<Route>()
  for costume in Costume.all {
    starts = from.places().filter(place => place.costume == costume)
    goals = to.places().filter(place => place.costume == costume)
    held = starts.map(start => routes.find_where(route => route.start() == start))
    var costs = List<u32>()
    for i, start in starts {
      held_goal = held[i].map(at => routes[at].end())
      for goal in goals { costs.push(mending_cost(start, goal, held_goal, limit)) }
    }

    for i, chosen in graph.min_cost_assignment(starts.size, goals.size, costs) {
      goal = goals[chosen else panic("the counts don't match")]
      if starts[i].cell.distance(goal.cell) > limit { return none }
      if held[i] is some(at) and routes[at].end() == goal { kept.push(routes[at]) }
    }
  }

  kept
}

fn mending_cost(start: Place, goal: Place, held_goal: Place?, limit: Int) -> u32 {
  walk = start.cell.distance(goal.cell)
  if walk > limit { return u32(out_of_reach_cost) }
  if held_goal == goal { return 0 }
  u32(walk.pow(2) + (if held_goal is none { 0 } else { giving_up_cost }))
}
