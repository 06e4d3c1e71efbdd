// A show is a run of changes that follows each dancer through all of them. A dancer is an index,
// which is the same in `cast` and in the routes of every change.
import ./change { Beats, Change, arrives, max_beats }
import ./picture { Picture, Place, is_roster }
import ./plan { Plan, Route, is_cut_from, is_safe_reordered, skipping }
import ./rhythm { Rhythm }

pub type Show {
  pub readonly opening: Picture,
  pub readonly cast: List<Place>,
  pub readonly changes: List<Change>,
}
  // The cast is exactly the dancers of the first picture.
  claim is_roster(@cast, @opening)
  // Nobody appears, vanishes or changes costume.
  claim every change in @changes {
    change.plan.routes.size == @cast.size
      and every dancer, route in change.plan.routes { route.costume == @cast[dancer].costume }
  }
  // Each change starts from the picture that the last one made.
  claim every k, change in @changes {
    change.plan.from == if k == 0 { @opening } else { @changes[k - 1].plan.to }
  }
  // Everyone begins each change where they ended the last.
  claim every k, change in @changes {
    every dancer, route in change.plan.routes {
      route.start()
        == if k == 0 { @cast[dancer] } else { @changes[k - 1].plan.routes[dancer].end() }
    }
  }

// The cast is in order of costume, and then from the front left.
spec fn comes_before(a: Place, b: Place) -> Bool {
  if a.costume != b.costume { return Int(a.costume) < Int(b.costume) }
  a.cell.x > b.cell.x or (a.cell.x == b.cell.x and a.cell.y < b.cell.y)
}

pub fn Show.new(opening: Picture) -> Show {
  claim result.opening == opening and result.changes.is_empty()
  claim every i in 1..result.cast.size { comes_before(result.cast[i - 1], result.cast[i]) }

  cast = opening.places().sorted_by(place => (Int(place.costume), -place.cell.x, place.cell.y))
  Show { opening, cast, changes: [] }
}

// The picture that the show has reached.
pub spec fn Show.closing(self) -> Picture {
  last = @changes.last() else return @opening
  last.plan.to
}

fn Show.last_places(self) -> List<Place> {
  claim is_roster(result, @closing())

  last = @changes.last() else return @cast
  last.plan.routes.map(route => route.end())
}

pub fn Show.extend(edit self, plan: Plan, rhythm: Rhythm, allowed: Beats) {
  proved require plan.from == @closing() and rhythm.beats_for(plan.steps) <= max_beats
  claim never panics
  claim @opening == old @opening and @cast == old @cast and @changes.size == (old @changes).size + 1
  claim @changes[..@changes.size - 1] == old @changes
  claim @changes.last() is some(added)
    and added.plan.from == plan.from
    and added.plan.to == plan.to
    and added.plan.steps == plan.steps
    and added.rhythm == rhythm
    and added.allowed == allowed
    and every route in added.plan.routes { plan.routes.has(route) }

  routes = @last_places().map(place => route_from(plan, place))
  prove routes.map(route => route.start()) == @last_places()
  proof is_safe_reordered(plan, routes)
  in_order =
    Plan.checked(plan.from, plan.to, plan.steps, routes) else panic("a dancer was left out")
  @changes.push(Change { plan: in_order, rhythm, allowed })
}

fn route_from(plan: Plan, place: Place) -> Route {
  proved require plan.from.at(place.cell) == place.costume
  claim never panics
  claim result.start() == place and plan.routes.has(result)

  plan.routes.first_where(route => route.start() == place) else panic("no route starts there")
}

// Where a dancer's card has them in the formation that has this index.
pub fn Show.place(self, dancer: Size, index: Size) -> Place {
  require dancer < @cast.size and index <= @changes.size

  if index == 0 { @cast[dancer] } else { @changes[index - 1].plan.routes[dancer].end() }
}

// The dancers after this one each have an index that's one lower.
pub fn Show.without(self, dancer: Size) -> Show {
  require dancer < @cast.size
  claim result.opening == @opening.erased(@cast[dancer].cell)
  claim result.cast == @cast.without(dancer) and result.changes.size == @changes.size
  claim every index, change in result.changes { is_without(change, @changes[index], dancer) }

  var cast = copy @cast
  gone = cast.remove(dancer)
  var changes = List<Change>()
  for index, change in @changes {
    invariant changes.size == index
    invariant every k, made in changes { is_without(made, @changes[k], dancer) }

    changes.push(Change { ..change, plan: change.plan.without(dancer) })
  }

  Show { opening: @opening.erased(gone.cell), cast, changes }
}

pub spec fn is_without(change: Change, whole: Change, gone: Size) -> Bool {
  gone < whole.plan.routes.size
    and change.rhythm == whole.rhythm
    and change.allowed == whole.allowed
    and change.needed() <= whole.needed()
    and change.plan.from == whole.plan.from.erased(whole.plan.routes[gone].start().cell)
    and change.plan.to == whole.plan.to.erased(whole.plan.routes[gone].end().cell)
    and change.plan.routes.size == whole.plan.routes.size - 1
    and every dancer, route in change.plan.routes {
      is_cut_from(route, whole.plan.routes[skipping(gone, dancer)])
    }
}

// How many beats pass before the change that has this index, or before the end.
pub fn Show.beats_before(self, index: Size) -> Int {
  require index <= @changes.size
  claim never panics

  @changes[..index].sum(change => change.beats())
}

pub fn Show.beats(self) -> Int { @beats_before(@changes.size) }

// How many cells the section advances before the change that has this index, or before the end.
pub fn Show.advance_before(self, index: Size) -> Int {
  require index <= @changes.size
  claim never panics

  @changes[..index].sum(change => change.advance())
}

// Nobody jumps along the avenue as one change gives way to the next.
pub proof fn changes_join_up(show: Show, index: Size, dancer: Size) {
  require index + 1 < show.changes.size and dancer < show.cast.size

  spec ending = show.changes[index].spot(dancer, show.changes[index].counts())
  spec starting = show.changes[index + 1].spot(dancer, 0)
  claim show.advance_before(index) + ending.x == show.advance_before(index + 1) + starting.x
  claim ending.y == starting.y

  arrives(show.changes[index], dancer)
}
