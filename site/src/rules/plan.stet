// A plan takes every dancer from one picture to the next. This file says what makes one safe. The
// planner only proposes routes, and they become a Plan here or not at all.
import ./costume { Costume }
import ./grid { Cell }
import ./picture { Picture, Place, fills, is_roster }
import ./rhythm { Steps }

// Where a dancer stands before the first step, and then after each. A repeated cell is a wait.
pub data Route { costume: Costume, cells: List<Cell> } where cells.size > 0

pub fn Route.start(self) -> Place { Place { cell: @cells[0], costume: @costume } }

pub fn Route.end(self) -> Place { Place { cell: @cells[@cells.size - 1], costume: @costume } }

// How many steps pass before the dancer is in their place for good.
pub fn Route.arrival(self) -> Size {
  goal = @end().cell
  last_away = @cells.find_last_where(cell => cell != goal) else return 0
  last_away + 1
}

// The same walk, after which the dancer holds their place until this many steps have passed.
pub fn Route.lasting(self, steps: Size) -> Route {
  require steps >= @arrival()

  Route {
    costume: @costume,
    cells: List.filled_by(steps + 1, step => @cells[min(step, @cells.size - 1)]),
  }
}

pub spec fn walks(route: Route, steps: Int) -> Bool {
  route.cells.size == steps + 1
    and every step in 0..steps { route.cells[step].distance(route.cells[step + 1]) <= 1 }
}

// Two dancers never share a cell, and never trade cells in one step.
pub spec fn stay_clear(a: Route, b: Route) -> Bool {
  a.cells.size == b.cells.size
    and (every step in 0..a.cells.size { a.cells[step] != b.cells[step] })
    and every step in 1..a.cells.size {
      a.cells[step] != b.cells[step - 1] or b.cells[step] != a.cells[step - 1]
    }
}

pub spec fn is_safe(from: Picture, to: Picture, steps: Int, routes: [Route]) -> Bool {
  fills(routes.map(route => route.start()), from)
    and fills(routes.map(route => route.end()), to)
    and (every route in routes { walks(route, steps) })
    and every i, a in routes {
      every j, b in routes { i == j or stay_clear(a, b) }
    }
}

pub type Plan {
  pub readonly from: Picture,
  pub readonly to: Picture,
  pub readonly steps: Steps,
  pub readonly routes: List<Route>,
}
  claim is_safe(@from, @to, @steps, @routes)
  // Nobody changes costume, appears or vanishes, so no plan joins pictures whose counts differ.
  claim every costume: Costume { @from.count(costume) == @to.count(costume) }

pub fn Plan.checked(from: Picture, to: Picture, steps: Steps, routes: [Route]) -> Plan? {
  claim (result is not none) == is_safe(from, to, steps, routes)
  claim if result is some(plan) {
    plan.from == from and plan.to == to and plan.steps == steps and plan.routes == routes
  }

  if not is_roll_call(routes.map(route => route.start()), from) { return none }
  if not is_roll_call(routes.map(route => route.end()), to) { return none }
  if not routes.all(route => can_walk(route, steps)) { return none }
  for i, a in routes {
    for j, b in routes {
      if i != j and collide(a, b) { return none }
    }
  }

  proof keeps_the_counts(from, to, steps, routes)
  Plan { from, to, steps, routes }
}

// The others walk as they did, and the plan ends as the last of them arrives, as it would if it
// were read from a file.
pub fn Plan.without(self, dancer: Size) -> Plan {
  require dancer < @routes.size
  claim result.from == @from.erased(@routes[dancer].start().cell)
  claim result.to == @to.erased(@routes[dancer].end().cell)
  claim result.steps <= @steps and result.routes.size == @routes.size - 1
  claim every i, route in result.routes { is_cut_from(route, @routes[skipping(dancer, i)]) }

  var others = copy @routes
  gone = others.remove(dancer)
  steps = others.map(route => route.arrival()).max() else 0
  (from, to) = (@from.erased(gone.start().cell), @to.erased(gone.end().cell))
  Plan.checked(from, to, steps, others.map(route => route.lasting(steps)))
    else panic("the others were safe with them")
}

// The index that a dancer had before another was taken out.
pub spec fn skipping(gone: Size, dancer: Int) -> Int {
  if dancer < gone { dancer } else { dancer + 1 }
}

// It's the same walk, with fewer steps of standing in place at its end.
pub spec fn is_cut_from(route: Route, whole: Route) -> Bool {
  route.start() == whole.start()
    and route.end() == whole.end()
    and route.cells.size <= whole.cells.size
    and every step, cell in whole.cells { cell == route.cells[min(step, route.cells.size - 1)] }
}

proof fn keeps_the_counts(from: Picture, to: Picture, steps: Steps, routes: [Route]) {
  require is_safe(from, to, steps, routes)
  claim every costume: Costume { from.count(costume) == to.count(costume) } by {
    picture.counts_agree(routes.map(route => route.start()), from, costume)
    picture.counts_agree(routes.map(route => route.end()), to, costume)
  }
}

// A plan's routes are just as safe in another order.
pub proof fn is_safe_reordered(plan: Plan, routes: [Route]) {
  require every route in routes { plan.routes.has(route) }
  require is_roster(routes.map(route => route.start()), plan.from)
  claim is_safe(plan.from, plan.to, plan.steps, routes)

  // Only one route starts in each cell, so none has been left out.
  prove every route in plan.routes { routes.has(route) } by {
    prove plan.from.at(route.start().cell) is not none
    prove any other in routes { other.start().cell == route.start().cell }
  }

  prove fills(routes.map(route => route.end()), plan.to)
  prove every route in routes { walks(route, plan.steps) }
}

fn is_roll_call(places: [Place], picture: Picture) -> Bool {
  claim result == fills(places, picture)

  for y in 0..grid.width {
    for x in 0..grid.length {
      cell = Cell { x, y }
      if picture.at(cell) is not none and not places.any(place => place.cell == cell) {
        return false
      }
    }
  }

  places.all(place => picture.at(place.cell) == place.costume)
}

fn can_walk(route: Route, steps: Size) -> Bool {
  claim result == walks(route, steps)

  if route.cells.size != steps + 1 { return false }
  for step in 0..steps {
    if route.cells[step].distance(route.cells[step + 1]) > 1 { return false }
  }

  true
}

fn collide(a: Route, b: Route) -> Bool {
  require a.cells.size == b.cells.size
  claim result == not stay_clear(a, b)

  for step, cell in a.cells {
    if cell == b.cells[step] { return true }
    if step > 0 and cell == b.cells[step - 1] and b.cells[step] == a.cells[step - 1] { return true }
  }

  false
}
