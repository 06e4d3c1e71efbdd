// Plans a change around the routes that have been handed out. Their dancers are pinned, and the
// others haggle for a way round them, with more and more of the change's steps. If there's none,
// whoever is hit has to make way, and then each of those is tried on their old route again. In a
// crowd, one who makes way can set off an avalanche, so that's attempted several times. If no
// attempt works, the change is planned afresh, and everyone is tried on their old route from there.
import random
import ../rules/answers { Answer, Repair, is_for }
import ../rules/grid { Cell }
import ../rules/picture { Place }
import ../rules/plan { Plan, Route }
import ../rules/rhythm { Steps }
import ./crowd { Crowd, straight_walker }
import ./matching { Trip }
import ./search { Search }
import ./traffic { Walker }

// As in the search, no limit depends on a clock, so the same repair always gets the same answer.
const max_work = 1_000_000

const first_attempts = 16

// Once there's a plan, the more dancers it disturbs, the more attempts are made at a better one.
const attempts_a_dancer = 8
const polishing_work = 250_000

// How many rounds may pass with no fewer collisions, while pins hold and once they give way.
const firm_patience = 15
const yielding_patience = 150

// No detour costs as much as hitting a firm pin, so a dancer who alone needs a route finds any way
// round that there is. A yielding pin is hit only by someone who has quarrelled for a while.
const firm_weight: i32 = 10_000
const yielding_weight = 60

// `extra` is how many steps to add next.
type Stage = going_round(extra: Int) | making_way | going_back

pub type Mending {
  pub readonly repair: Repair,
  crowd: Crowd,
  stage: Stage = :going_round(1),
  // Everyone on their standing route or the straight way. Each attempt starts from this.
  outset: Crowd,
  attempts: Int = 0,
  // An attempt is dropped once more dancers than this have made way.
  allowance: Int,
  // This attempt's latest safe tracks, and the routes that it might yet go back to.
  safe: List<Walker> = [],
  untried: List<Route> = [],
  best: List<Walker>? = none,
  // The search for a fresh plan, while that's under way.
  search: Search? = none,
  // What planning afresh gives, once that's known. It saves a search, and alters no answer.
  pub readonly fresh_answer: Answer,
  work_limit: Int = max_work,
}
  claim if @search is some(search) {
    search.from == @repair.link.from and search.to == @repair.link.to
  }
  claim is_for(@fresh_answer, @repair.link)

// Returns none if no standing route can be kept within the change's beats. The pictures' counts
// have to match.
pub fn Mending.begin(repair: Repair, fresh_answer: Answer = :pending) -> Mending? {
  proved require is_for(fresh_answer, repair.link)
  claim if result is some(mending) { mending.repair == repair }
  claim never uses Clock
  claim never uses Random

  fitting = repair.standing.filter(route => route.arrival() <= repair.room)
  kept = try matching.keepable(repair.link.from, repair.link.to, fitting, repair.room)
  longest_kept = try kept.map(route => route.arrival()).max()
  var from = copy repair.link.from, to = copy repair.link.to
  for route in kept {
    from.paint(route.start().cell, none)
    to.paint(route.end().cell, none)
  }

  // The others' walks are as short as they can be without making the change longer.
  matchings = matching.ever_quicker(from, to)
  steps = max(longest_kept, matchings[matchings.size - 1].longest_walk())
  chosen = matchings.first_where(one => one.longest_walk() <= steps) else panic("the last one is")
  walkers =
    kept.map(route => pinned(route, steps)) + chosen.trips.map(trip => straight_walker(trip, steps))
  crowd = Crowd(steps, walkers, 0)
  Mending { repair, outset: crowd, crowd, allowance: chosen.trips.size + 4, fresh_answer }
}

fn pinned(route: Route, steps: Size) -> Walker {
  Walker { ..walker_on(route, steps), weight: firm_weight, is_pinned: true }
}

fn walker_on(route: Route, steps: Size) -> Walker {
  Walker { costume: route.costume, track: route.lasting(steps).cells.map(cell => cell.index()) }
}

pub fn Mending.work(self) -> Int { @crowd.work + (@search?.work() else 0) }

// Does one round, so that a page can draw between rounds.
pub fn Mending.advance(edit self) -> Answer {
  claim @repair == old @repair
  claim if result is :found(plan) {
    plan.from == @repair.link.from and plan.to == @repair.link.to and plan.steps <= @repair.room
  }

  claim never uses Clock
  claim never uses Random

  if edit @search is some(search) {
    return match search.advance() {
      :pending => :pending
      :found(plan) => @go_back_from(plan)
      :gave_up => {
        @fresh_answer = :gave_up
        :gave_up
      }
    }
  }

  is_safe = not @crowd.take_stock()
  is_spent = @crowd.work > @work_limit
  is_stalled = @crowd.idle_rounds > firm_patience
  match @stage {
    :going_round(extra) => {
      if is_safe { return :found(@finish(copy @crowd.walkers)) }
      if is_spent or is_stalled { return @loosen(extra) }
    }
    :making_way => {
      if is_safe {
        (@safe, @untried) = (@crowd.walkers, @repair.standing)
        return @go_back()
      }

      is_hopeless = @crowd.idle_rounds > yielding_patience or @unpinned(@crowd.walkers) > @allowance
      if is_spent or is_hopeless { return @attempt() }
    }
    :going_back => {
      if is_safe { @safe = @crowd.walkers }
      if is_safe or is_spent or is_stalled { return @go_back() }
    }
  }

  @crowd.haggle()
  if @stage is :making_way { @crowd.unpin_colliding() }
  :pending
}

// Keeping routes comes before finishing early, so nobody makes way while there are steps to spare.
fn Mending.loosen(edit self, extra: Int) -> Answer {
  if @crowd.traffic.steps == @repair.room { return @attempt() }
  @crowd.start_over(min(@crowd.traffic.steps + extra, @repair.room))
  @crowd.weigh_pins(() => firm_weight)
  @stage = :going_round(extra * 2)
  :pending
}

// How many of these have made way.
fn Mending.unpinned(self, walkers: [Walker]) -> Int {
  @outset.walkers.count(walker => walker.is_pinned) - walkers.count(walker => walker.is_pinned)
}

// Begins another attempt at making way, or else settles for the best so far.
fn Mending.attempt(edit self) -> Answer {
  fewest = @best.map(walkers => @unpinned(walkers))
  is_worth_it = match fewest {
    none => @attempts < first_attempts and @crowd.work <= @work_limit
    some(count) =>
      count > 1 and @attempts < count * attempts_a_dancer and @crowd.work <= polishing_work
  }

  if not is_worth_it {
    if @best is some(best) { return :found(@finish(copy best)) }
    if @fresh_answer is :gave_up or (@fresh_answer is :found(plan) and plan.steps > @repair.room) {
      return :gave_up
    }

    @search = Search(@repair.link.from, @repair.link.to)
    return :pending
  }

  @attempts += 1
  @allowance = (fewest else @allowance * 4 / 3) + 1

  // The pins weigh differently each time, so that different dancers are hit. A long change is slow
  // to haggle over, so only the later attempts get much of it.
  steps = min(@outset.traffic.steps + 4 * ((@attempts - 1) % first_attempts + 1), @repair.room)
  var dice = random.new(u64(@attempts))
  @crowd = Crowd(@outset.traffic.steps, @outset.walkers, @crowd.work)
  @crowd.start_over(steps)
  @crowd.weigh_pins(() => i32(yielding_weight + dice.below(yielding_weight)))
  @stage = :making_way
  :pending
}

fn Mending.go_back_from(edit self, plan: Plan) -> Answer {
  proved require is_for(:found(plan), @repair.link)

  @fresh_answer = :found(plan)
  if plan.steps > @repair.room { return :gave_up }
  steps = min(max(plan.steps, @outset.traffic.steps) + 4, @repair.room)
  (@safe, @untried) = (plan.routes.map(route => walker_on(route, steps)), @repair.standing)
  @crowd = Crowd(steps, @safe, @work())
  @search = none
  @work_limit = @crowd.work + max_work
  @go_back()
}

// Tries the next dancer who has lost their route on it again, or else ends the attempt.
fn Mending.go_back(edit self) -> Answer {
  steps = @crowd.traffic.steps
  while @crowd.work <= @work_limit and @untried.pop() is some(route) {
    walkers = pinned_again(@safe, route, steps) else continue
    @crowd = Crowd(steps, walkers, @crowd.work)
    @crowd.start_over(steps)
    @crowd.weigh_pins(() => firm_weight)
    @stage = :going_back
    return :pending
  }

  if @best is not some(best) or @unpinned(@safe) < @unpinned(best) { @best = @safe }
  @attempt()
}

// Returns none if the dancer is still pinned, or if there aren't the steps for it.
fn pinned_again(walkers: [Walker], route: Route, steps: Steps) -> List<Walker>? {
  dancer = walkers.find_where(walker => walker.track[0] == route.start().cell.index())
    else panic("everyone has a track")
  if walkers[dancer].is_pinned or route.arrival() > steps { return none }

  // Whoever has taken their place goes to the one that they leave.
  var changed: List<Walker> = walkers
  taker = walkers.find_where(walker => walker.track[steps] == route.end().cell.index())
    else panic("every place is taken")
  trip = Trip {
    start: Place { cell: Cell.from_index(walkers[taker].track[0]), costume: route.costume },
    goal: Cell.from_index(walkers[dancer].track[steps]),
  }

  if trip.start.cell.distance(trip.goal) > steps { return none }
  changed[taker] = straight_walker(trip, steps)
  changed[dancer] = pinned(route, steps)
  changed
}

// A step in which nobody moves is kept, unless it's at the end, since cards have waits for it.
fn Mending.finish(self, take walkers: List<Walker>) -> Plan {
  var crowd = Crowd(walkers[0].track.size - 1, walkers, 0)
  crowd.tidy()
  routes = crowd.walkers.map(walker => Route {
    costume: walker.costume,
    cells: walker.track.map(index => Cell.from_index(index)),
  })

  steps = routes.map(route => route.arrival()).max() else 0
  if steps > @repair.room { panic("the mended routes don't fit") }
  Plan.checked(@repair.link.from, @repair.link.to, steps, routes.map(route => route.lasting(steps)))
    else panic("the mended routes aren't safe")
}
