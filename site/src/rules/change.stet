// A change sets a plan to the rhythm, and says where each dancer is on the avenue itself.
import ./plan { Plan, Route, walks }
import ./rhythm { Rhythm }

pub const max_beats = 128

pub type Beats = Int where 1 <= it <= max_beats, "Give a change from 1 to 128 beats."

// A cell of the avenue, measured from where the section stood as the change began.
pub data Spot { x: Int, y: Int }

// `allowed` is what the director gave it. It can always be given enough for its plan.
pub data Change { plan: Plan, rhythm: Rhythm, allowed: Beats }
  where rhythm.beats_for(plan.steps) <= max_beats

pub fn Change.needed(self) -> Int {
  claim 0 <= result <= max_beats

  @rhythm.beats_for(@plan.steps)
}

pub fn Change.is_accepted(self) -> Bool { @needed() <= @allowed }

// A change that has too few beats runs over. Nobody is hurried or moved by magic.
pub fn Change.beats(self) -> Beats { max(@allowed, @needed()) }

pub fn Change.counts(self) -> Size { @beats() * @rhythm.pace }

// How far the section goes during the change.
pub fn Change.advance(self) -> Size { @rhythm.marched(@counts()) }

// Where a dancer is after this many counts. The stage and the cards are both drawn from this.
pub fn Change.spot(self, dancer: Size, counts: Size) -> Spot {
  require dancer < @plan.routes.size

  cell = @plan.routes[dancer].cells[min(@rhythm.free_counts(counts), @plan.steps)]
  Spot { x: cell.x + @rhythm.marched(counts), y: cell.y }
}

spec fn distance(a: Spot, b: Spot) -> Int { (a.x - b.x).abs() + (a.y - b.y).abs() }

// Nobody covers more than a cell in a count, or more than the pace in a beat, the march included.
pub proof fn keeps_the_pace(change: Change, dancer: Size, count: Size) {
  require dancer < change.plan.routes.size and count <= change.counts()

  spec here = change.spot(dancer, count)
  claim distance(here, change.spot(dancer, count + 1)) <= 1
  claim distance(here, change.spot(dancer, count + change.rhythm.pace)) <= change.rhythm.pace
}

// Two dancers are never in one cell of the avenue, and never meet halfway through a step either.
pub proof fn never_collide(change: Change, a: Size, b: Size, count: Size) {
  require a < change.plan.routes.size and b < change.plan.routes.size and a != b
  require count <= change.counts()

  spec a_now = change.spot(a, count)
  spec b_now = change.spot(b, count)
  spec a_next = change.spot(a, count + 1)
  spec b_next = change.spot(b, count + 1)
  claim a_now != b_now
  claim a_next != b_now or b_next != a_now
  claim a_now.x + a_next.x != b_now.x + b_next.x or a_now.y + a_next.y != b_now.y + b_next.y
}

// Each dancer starts and ends in their places, and if the change is accepted, they end on time.
pub proof fn arrives(change: Change, dancer: Size) {
  require dancer < change.plan.routes.size

  spec start = change.plan.routes[dancer].start().cell
  spec end = change.plan.routes[dancer].end().cell
  claim change.spot(dancer, 0) == Spot { x: start.x, y: start.y }
  claim change.spot(dancer, change.counts()).x == end.x + change.advance()
  claim change.spot(dancer, change.counts()).y == end.y
  claim change.advance() >= 1
  claim change.is_accepted() == (change.counts() == change.allowed * change.rhythm.pace)
}

// From the beat that a change says it needs, everyone is in their place and only marches.
pub proof fn is_in_place_when_it_says(change: Change, dancer: Size, count: Size) {
  require dancer < change.plan.routes.size
  require change.needed() * change.rhythm.pace <= count <= change.counts()

  spec end = change.plan.routes[dancer].end().cell
  claim change.spot(dancer, count) == Spot { x: end.x + change.rhythm.marched(count), y: end.y }
}

// No safe plan needs fewer beats than any one of its dancers would on the straight way.
pub proof fn needs_time_for_every_walk(change: Change, dancer: Size) {
  require dancer < change.plan.routes.size

  spec route = change.plan.routes[dancer]
  spec walk = route.start().cell.distance(route.end().cell)
  claim walk <= change.plan.steps and change.rhythm.beats_for(walk) <= change.needed()

  goes_a_cell_a_step(route, change.plan.steps, change.plan.steps)
}

proof fn goes_a_cell_a_step(route: Route, steps: Size, done: Size) {
  require walks(route, steps) and done <= steps
  claim route.cells[0].distance(route.cells[done]) <= done

  if done > 0 { goes_a_cell_a_step(route, steps, done - 1) }
}
