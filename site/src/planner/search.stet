// Plans a change by negotiation. Everyone starts on the straight way to their place in the quickest
// matching, and those who collide haggle. If that stops helping, the change is given one more step.
import ../rules/answers { Answer }
import ../rules/grid { Cell }
import ../rules/picture { Picture }
import ../rules/plan { Plan, Route }
import ../rules/rhythm { max_steps }
import ./crowd { Crowd, straight_walker }
import ./matching { Matching }

// The search gives up when the change has `max_steps`, or when it has routed this many steps for
// its last matching. Neither depends on a clock, and the dice are seeded, so the same two pictures
// always get the same answer. A reprinted card relies on that.
const max_work = 3_000_000

// How many rounds may pass with no fewer collisions, before a step is added.
const patience = 50

pub type Search {
  pub readonly from: Picture,
  pub readonly to: Picture,
  // The matchings that have shorter walks but need more steps, with the quickest last.
  fallbacks: List<Matching>,
  crowd: Crowd,
  work_limit: Int,
}

// The pictures' counts have to match.
pub fn Search.new(from: Picture, to: Picture) -> Search {
  claim result.from == from and result.to == to
  claim never uses Clock
  claim never uses Random

  start_on_quickest(from, to, matching.ever_quicker(from, to), 0)
}

// Each matching gets fresh dice and its own allowance of work, so trying a quicker one first can't
// spoil its chances.
fn start_on_quickest(
  take from: Picture,
  take to: Picture,
  take matchings: List<Matching>,
  work: Int,
) -> Search {
  quickest = matchings.pop() else panic("there's always a matching")
  steps = quickest.longest_walk()
  walkers = quickest.trips.map(trip => straight_walker(trip, steps))
  Search {
    from,
    to,
    fallbacks: matchings,
    crowd: Crowd(steps, walkers, work),
    work_limit: work + max_work,
  }
}

pub fn Search.work(self) -> Int { @crowd.work }

// Does one round, so that a page can draw between rounds.
pub fn Search.advance(edit self) -> Answer {
  claim @from == old @from and @to == old @to
  claim if result is :found(plan) {
    plan.from == @from and plan.to == @to and plan.steps <= max_steps
  }

  claim never uses Clock
  claim never uses Random

  if not @crowd.take_stock() { return :found(@finish()) }
  if @crowd.work > @work_limit { return @fall_back() }
  if @crowd.idle_rounds > patience {
    steps = @crowd.traffic.steps
    if steps >= max_steps { return :gave_up }

    // Once there's time for a matching with shorter walks, the longer ones save nothing.
    if @fallbacks.last()?.longest_walk() == steps + 1 { return @fall_back() }
    @add_step()
  }

  @crowd.haggle()
  :pending
}

// Starts again on the next matching, if there is one.
fn Search.fall_back(edit self) -> Answer {
  if @fallbacks.is_empty() { return :gave_up }
  self = start_on_quickest(@from, @to, @fallbacks, @crowd.work)
  :pending
}

fn Search.add_step(edit self) {
  proved require @crowd.traffic.steps < max_steps

  @crowd.start_over(@crowd.traffic.steps + 1)
}

fn Search.finish(edit self) -> Plan {
  @crowd.tidy()

  // That can leave a step in which nobody moves.
  var kept: List<Int> = [0]
  for step in 1..=@crowd.traffic.steps {
    if @crowd.walkers.any(walker => walker.track[step] != walker.track[step - 1]) {
      kept.push(step)
    }
  }

  routes = @crowd.walkers.map(walker => Route {
    costume: walker.costume,
    cells: kept.map(step => Cell.from_index(walker.track[step])),
  })

  if kept.size - 1 > max_steps { panic("the planner's routes are too long") }
  Plan.checked(@from, @to, kept.size - 1, routes) else panic("the planner's routes aren't safe")
}
