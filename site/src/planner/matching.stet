// The planner's first guess at who goes where, which ignores who's in the way.
import graph
import ../rules/costume { Costume }
import ../rules/grid { Cell }
import ../rules/picture { Picture, Place }

pub data Trip { start: Place, goal: Cell }

// Gives each dancer a place of their own costume. The pictures' counts have to match.
pub fn match_dancers(from: Picture, to: Picture) -> List<Trip> {
  var trips = List<Trip>()
  for costume in Costume.all {
    starts = from.places().filter(place => place.costume == costume)
    goals = to.places().filter(place => place.costume == costume)
    costs = starts.flat_map(start => goals.map(goal => cost(start.cell, goal.cell)))
    for i, chosen in graph.min_cost_assignment(starts.size, goals.size, costs) {
      goal = goals[chosen else panic("the counts don't match")]
      trips.push(Trip { start: starts[i], goal: goal.cell })
    }
  }

  trips
}

// A change lasts as long as its longest trip, so one long trip costs more than many short ones.
fn cost(start: Cell, goal: Cell) -> u32 { u32(start.distance(goal).pow(4)) }
