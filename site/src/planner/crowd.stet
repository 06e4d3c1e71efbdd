// Dancers who negotiate for their tracks. In each round, those who collide choose again, and the
// cells that they fought over get dearer.
import random
import ../rules/grid { CellIndex }
import ../rules/rhythm { Steps }
import ./matching { Trip }
import ./routing
import ./traffic { Track, Traffic, Walker }

pub type Crowd {
  pub readonly walkers: List<Walker>,
  pub readonly traffic: Traffic,
  fewest_colliding: Int,
  // How many rounds have passed with no fewer collisions.
  pub readonly idle_rounds: Int = 0,
  // Dancers who always chose in the same order could dodge each other in the same way forever.
  dice: random.Rng = random.new(1),
  // How many steps have been routed.
  pub readonly work: Int,
}

pub fn Crowd.new(steps: Steps, take walkers: List<Walker>, work: Int) -> Crowd {
  Crowd { traffic: Traffic(steps, walkers), fewest_colliding: walkers.size, walkers, work }
}

pub fn straight_walker(trip: Trip, steps: Size) -> Walker {
  var cell = trip.start.cell, track: Track = [cell.index()]
  for _ in 0..steps {
    if cell.x != trip.goal.x {
      cell.x += (trip.goal.x - cell.x).clamp(-1, 1)
    } else {
      cell.y += (trip.goal.y - cell.y).clamp(-1, 1)
    }

    track.push(cell.index())
  }

  Walker { costume: trip.start.costume, track }
}

// Returns whether anyone still collides. It's called once before each round.
pub fn Crowd.take_stock(edit self) -> Bool {
  colliding = @walkers.count(walker => @traffic.collides(walker))
  @idle_rounds = if colliding < @fewest_colliding { 0 } else { @idle_rounds + 1 }
  @fewest_colliding = min(@fewest_colliding, colliding)
  colliding > 0
}

pub fn Crowd.haggle(edit self) {
  var turns = List.filled_by(@walkers.size, i => i)
  @dice.shuffle(edit turns)
  for i in turns {
    if @walkers[i].is_pinned or not @traffic.collides(@walkers[i]) { continue }
    @traffic.hold_grudges(@walkers[i])
    if @dice.below(3) == 0 { @trade_goals(i) }
    @reroute(i, routing.haggling_price)
  }
}

// Two dancers in one costume needn't get past each other. Each can finish the other's track.
fn Crowd.trade_goals(edit self, i: Int) {
  for j in 0..@walkers.size {
    if j == i or @walkers[j].is_pinned or @walkers[j].costume != @walkers[i].costume { continue }
    step = first_meeting(@walkers[i].track, @walkers[j].track) else continue
    (mine, theirs) = (@walkers[i].track, @walkers[j].track)
    @replace_track(i, mine[..step] + theirs[step..])
    @replace_track(j, theirs[..step] + mine[step..])
    return
  }
}

fn first_meeting(a: [CellIndex], b: [CellIndex]) -> Int? {
  for step in 1..a.size {
    if a[step] == b[step] or (a[step] == b[step - 1] and b[step] == a[step - 1]) { return step }
  }

  none
}

fn Crowd.replace_track(edit self, i: Int, take track: Track) {
  @traffic.remove(@walkers[i])
  @walkers[i].track = track
  @traffic.add(@walkers[i])
}

fn Crowd.reroute(edit self, i: Int, collision_price: i32) {
  edit walker = @walkers[i]
  (start, goal) = (walker.track[0], walker.track[@traffic.steps])
  @traffic.remove(walker)
  walker.track = routing.cheapest_track(@traffic, start, goal, collision_price)
  walker.weight += 1
  @traffic.add(walker)
  @work += @traffic.steps
}

pub fn Crowd.weigh_pins(edit self, weight: fn() -> i32) {
  for edit walker in @walkers {
    if walker.is_pinned { walker.weight = weight() }
  }

  @traffic = Traffic(@traffic.steps, @walkers)
}

// Lets the pinned dancers who are being hit choose like the others.
pub fn Crowd.unpin_colliding(edit self) {
  for edit walker in @walkers {
    if not walker.is_pinned or not @traffic.collides(walker) { continue }
    @traffic.remove(walker)
    walker.is_pinned = false
    walker.weight = 1
    @traffic.add(walker)
    @fewest_colliding = @walkers.size
  }
}

// Forgets every quarrel, and gives the change this many steps, which are no fewer than it has.
pub fn Crowd.start_over(edit self, steps: Steps) {
  for edit walker in @walkers {
    walker.track.grow_by(steps - @traffic.steps, walker.track[@traffic.steps])
    walker.weight = 1
  }

  @traffic = Traffic(steps, @walkers)
  @fewest_colliding = @walkers.size
  @idle_rounds = 0
}

// Grudges leave detours and waits behind, so everyone chooses twice more without them.
pub fn Crowd.tidy(edit self) {
  @start_over(@traffic.steps)
  for _ in 0..2 {
    for i in 0..@walkers.size {
      if not @walkers[i].is_pinned { @reroute(i, routing.forbidding_price) }
    }
  }
}
