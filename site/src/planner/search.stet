// Plans a change by negotiation. Everyone starts on the straight way to their place in the quickest
// matching. In each round, those who collide choose again, and the cells that they fought over get
// dearer. If that stops helping, the change is given one more step.
import random
import ../rules/grid { Cell, CellIndex }
import ../rules/picture { Picture }
import ../rules/plan { Plan, Route }
import ../rules/rhythm { Steps, max_steps }
import ./matching { Matching, Trip }
import ./routing
import ./traffic { Track, Traffic, Walker }

// The search gives up when the change has `max_steps`, or when it has routed this many steps for
// its last matching. Neither depends on a clock, and the dice are seeded, so the same two pictures
// always get the same answer. A reprinted card relies on that.
const max_work = 3_000_000

// How many rounds may pass with no fewer collisions, before a step is added.
const patience = 50

pub type Progress = searching | found(Plan) | stuck

pub type Search {
  pub readonly from: Picture,
  pub readonly to: Picture,
  // The matchings that have shorter walks but need more steps, with the quickest last.
  fallbacks: List<Matching>,
  walkers: List<Walker>,
  traffic: Traffic,
  fewest_colliding: Int,
  idle_rounds: Int = 0,
  // Dancers who always chose in the same order could dodge each other in the same way forever.
  dice: random.Rng = random.new(1),
  pub readonly work: Int,
  work_limit: Int,
}

// The pictures' counts have to match.
pub fn Search.new(from: Picture, to: Picture) -> Search {
  claim result.from == from and result.to == to
  claim never uses Clock
  claim never uses Random

  start_on_quickest(from, to, matching.ever_quicker(from, to), 0)
}

// Each matching gets fresh dice and its own allowance of work, so trying a quicker one first can't
// spoil its chances.
fn start_on_quickest(
  take from: Picture,
  take to: Picture,
  take matchings: List<Matching>,
  work: Int,
) -> Search {
  quickest = matchings.pop() else panic("there's always a matching")
  steps = quickest.longest_walk()
  walkers = quickest.trips.map(trip => Walker {
    costume: trip.start.costume,
    track: straight_track(trip, steps),
  })

  Search {
    from,
    to,
    fallbacks: matchings,
    traffic: Traffic(steps, walkers),
    fewest_colliding: walkers.size,
    walkers,
    work,
    work_limit: work + max_work,
  }
}

fn straight_track(trip: Trip, steps: Size) -> Track {
  var cell = trip.start.cell, track: Track = [cell.index()]
  for _ in 0..steps {
    if cell.x != trip.goal.x {
      cell.x += (trip.goal.x - cell.x).clamp(-1, 1)
    } else {
      cell.y += (trip.goal.y - cell.y).clamp(-1, 1)
    }

    track.push(cell.index())
  }

  track
}

// Does one round, so that a page can draw between rounds.
pub fn Search.advance(edit self) -> Progress {
  claim @from == old @from and @to == old @to
  claim if result is :found(plan) { plan.from == @from and plan.to == @to }
  claim never uses Clock
  claim never uses Random

  colliding = @walkers.count(walker => @traffic.collides(walker))
  if colliding == 0 { return :found(@finish()) }
  if @work > @work_limit { return @fall_back() }

  @idle_rounds = if colliding < @fewest_colliding { 0 } else { @idle_rounds + 1 }
  @fewest_colliding = min(@fewest_colliding, colliding)
  if @idle_rounds > patience {
    if @traffic.steps == max_steps { return :stuck }

    // Once there's time for a matching with shorter walks, the longer ones save nothing.
    if @fallbacks.last()?.longest_walk() == @traffic.steps + 1 { return @fall_back() }
    @add_step()
  }

  var turns = List.filled_by(@walkers.size, i => i)
  @dice.shuffle(edit turns)
  for i in turns {
    if not @traffic.collides(@walkers[i]) { continue }
    @traffic.hold_grudges(@walkers[i])
    if @dice.below(3) == 0 { @trade_goals(i) }
    @reroute(i, routing.haggling_price)
  }

  :searching
}

// Starts again on the next matching, if there is one.
fn Search.fall_back(edit self) -> Progress {
  if @fallbacks.is_empty() { return :stuck }
  self = start_on_quickest(@from, @to, @fallbacks, @work)
  :searching
}

// Two dancers in one costume needn't get past each other. Each can finish the other's track.
fn Search.trade_goals(edit self, i: Int) {
  for j in 0..@walkers.size {
    if j == i or @walkers[j].costume != @walkers[i].costume { continue }
    step = first_meeting(@walkers[i].track, @walkers[j].track) else continue
    (mine, theirs) = (@walkers[i].track, @walkers[j].track)
    @replace_track(i, mine[..step] + theirs[step..])
    @replace_track(j, theirs[..step] + mine[step..])
    return
  }
}

fn first_meeting(a: [CellIndex], b: [CellIndex]) -> Int? {
  for step in 1..a.size {
    if a[step] == b[step] or (a[step] == b[step - 1] and b[step] == a[step - 1]) { return step }
  }

  none
}

fn Search.replace_track(edit self, i: Int, take track: Track) {
  @traffic.remove(@walkers[i])
  @walkers[i].track = track
  @traffic.add(@walkers[i])
}

fn Search.reroute(edit self, i: Int, collision_price: i32) {
  edit walker = @walkers[i]
  (start, goal) = (walker.track[0], walker.track[@traffic.steps])
  @traffic.remove(walker)
  walker.track = routing.cheapest_track(@traffic, start, goal, collision_price)
  walker.weight += 1
  @traffic.add(walker)
  @work += @traffic.steps
}

fn Search.add_step(edit self) {
  proved require @traffic.steps < max_steps

  for edit walker in @walkers { walker.track.push(walker.track[@traffic.steps]) }
  @forget_quarrels(@traffic.steps + 1)
  @fewest_colliding = @walkers.size
  @idle_rounds = 0
}

fn Search.forget_quarrels(edit self, steps: Steps) {
  for edit walker in @walkers { walker.weight = 1 }
  @traffic = Traffic(steps, @walkers)
}

fn Search.finish(edit self) -> Plan {
  // Grudges leave detours and waits behind, so everyone chooses twice more without them.
  @forget_quarrels(@traffic.steps)
  for _ in 0..2 {
    for i in 0..@walkers.size { @reroute(i, routing.forbidding_price) }
  }

  // That can leave a step in which nobody moves.
  var kept: List<Int> = [0]
  for step in 1..=@traffic.steps {
    if @walkers.any(walker => walker.track[step] != walker.track[step - 1]) { kept.push(step) }
  }

  routes = @walkers.map(walker => Route {
    costume: walker.costume,
    cells: kept.map(step => Cell.from_index(walker.track[step])),
  })

  Plan.checked(@from, @to, kept.size - 1, routes) else panic("the planner's routes aren't safe")
}
