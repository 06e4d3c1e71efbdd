import random
import ../rules/answers { Link }
import ../rules/costume { Costume }
import ../rules/grid
import ../rules/helpers as rule_helpers { drawn, placed, route }
import ../rules/picture { Picture }
import ../rules/sample
import ../rules/standing
import ./helpers { bands, mended, packed, plan_in, planned, scattered }

fn repair_of(handed_out: Plan, from: Picture, to: Picture, room: Int) -> Repair {
  link = Link { from, to }
  Repair { link, standing: standing.routes(handed_out, link), room }
}

fn disturbed(repair: Repair, plan: Plan) -> Int {
  repair.standing.count(route => {
    route.arrival() > plan.steps or not plan.routes.has(route.lasting(plan.steps))
  })
}

fn way_of(plan: Plan, costume: Costume) -> Text {
  found = plan.routes.first_where(one => one.costume == costume) else panic("nobody wears that")
  found.cells.map(cell => cell.label()).join(" ")
}

fn mended_or_panic(repair: Repair) -> Plan { plan_in(mended(repair)) }

test "a wait is kept when the dancer that it was for has gone" {
  handed_out = planned(drawn(".Y/G"), drawn("/..G/.Y"))
  plan = mended_or_panic(repair_of(handed_out, drawn(".Y"), drawn("//.Y"), 3))
  expect plan.routes == [route(:gold, [(1, 0), (1, 0), (1, 1), (1, 2)])]
}

test "a dancer goes round if there's time, and otherwise someone makes way" {
  from = placed("A1", green: "A2")
  (room, expected) = each((4, 0), (3, 1))
  repair = repair_of(planned(from, from), from, placed("A3", green: "A2"), room)
  plan = mended_or_panic(repair)
  expect disturbed(repair, plan) == expected
  expect (way_of(plan, :gold) == "A1 B1 B2 B3 A3") == (room == 4)
}

test "a place that's out of reach is taken by someone nearer, and the others keep their routes" {
  from = placed("A1 A4 C4 M1")
  repair = repair_of(planned(from, from), from, placed("A7 A4 C4 M1"), 3)
  plan = mended_or_panic(repair)
  expect disturbed(repair, plan) == 1 and plan.steps == 3
}

test "the mending gives up if the beats can't be enough" {
  from = placed("A1", green: "A2", blue: "M21")
  to = each(placed("A2", green: "A1", blue: "M21"), placed("A9", green: "A2", blue: "M21"))
  expect mended(repair_of(planned(from, from), from, to, 2)) is :gave_up
}

test "a mending that fails leaves the fresh plan, so that it isn't searched for twice" {
  (from, to) = (placed("A1", green: "A2", blue: "M21"), placed("A2", green: "A1", blue: "M21"))
  repair = repair_of(planned(from, from), from, to, 2)
  first = run_out(Mending.begin(repair) else panic("blue's route stands"))
  expect first.fresh_answer == :found(planned(from, to))
  expect run_out(Mending.begin(repair, first.fresh_answer) else panic("it did before")).search
    is none
}

fn run_out(take mending: Mending) -> Mending {
  while mending.advance() is :pending {}
  mending
}

// A plain model. It follows every cell that the dancer could be in, a step at a time.
fn can_get_round(repair: Repair, start: Cell, goal: Cell) -> Bool {
  others = repair.standing.map(one => one.lasting(repair.room).cells)
  var reached = Set.of([start])
  for step in 1..=repair.room {
    var next = Set<Cell>()
    for from in reached {
      for (dx, dy) in [(0, 0), (1, 0), (-1, 0), (0, 1), (0, -1)] {
        to = grid.cell_at(from.x + dx, from.y + dy) else continue
        is_hit =
          others.any(cells => cells[step] == to or (cells[step] == from and cells[step - 1] == to))
        if not is_hit { next.add(to) }
      }
    }

    reached = next
  }

  reached.has(goal)
}

type Gathering = Int where 2 <= it <= 100
type Spare = Int where 0 <= it <= 12

// Swaps what's in one dancer's cell with what's in another cell, at most `reach` away on each axis.
fn touched_up(picture: Picture, reach: Int, edit dice: random.Rng) -> Picture {
  var edited = copy picture
  places = picture.places()
  cell = places[dice.below(places.size)].cell
  (dx, dy) = (dice.below(2 * reach + 1) - reach, dice.below(2 * reach + 1) - reach)
  edited.exchange(cell, grid.nearest_cell(cell.x + dx, cell.y + dy))
  edited
}

test "no route changes for one dancer who can get round them" (
  dancers: Gathering,
  spare: Spare,
  moves_the_start: Bool,
  seed: u16,
) {
  set_time_limit(180s)
  var (from, to) = scattered(dancers, 3, seed), dice = random.new(seed)
  handed_out = planned(from, to)
  if moves_the_start {
    from = touched_up(from, 5, edit dice)
  } else {
    to = touched_up(to, 5, edit dice)
  }

  repair = repair_of(handed_out, from, to, handed_out.steps + spare)
  starts = from.places().filter(place => not repair.standing.any(one => one.start() == place))
  goals = to.places().filter(place => not repair.standing.any(one => one.end() == place))
  if starts.is_empty()
      or (starts.size == 1 and can_get_round(repair, starts[0].cell, goals[0].cell)) {
    expect disturbed(repair, mended_or_panic(repair)) == 0
  }
}

test "a touch-up of the sample disturbs a few dancers at most" {
  set_time_limit(180s)
  formations = sample.parade().formations
  index = each(0..4)
  (from, to) = (formations[index].picture, formations[index + 1].picture)
  handed_out = planned(from, to)
  room = sample.parade().rhythm.free_counts(formations[index + 1].beats)
  var dice = random.new(1), total = 0
  for _ in 0..25 {
    repair = repair_of(handed_out, from, touched_up(to, 1, edit dice), room)
    count = disturbed(repair, mended_or_panic(repair))
    expect count <= 3
    total += count
  }

  expect total <= 15
}

test "making way in a solid crowd sets off no avalanche" {
  set_time_limit(180s)
  order = bands(104, 3)
  (from, to) =
    (packed(order), if each(false, true) { packed(order) } else { packed(order.reversed()) })
  handed_out = planned(from, to)
  var dice = random.new(1)
  for _ in 0..12 {
    repair = repair_of(handed_out, from, touched_up(to, 2, edit dice), handed_out.steps + 6)
    expect disturbed(repair, mended_or_panic(repair)) <= 10
  }
}

// "Give it 14 beats" leaves a change just the steps that it needs afresh, and making way may fail.
test "with no step to spare for a huddle, a dancer who is far from it still keeps their route" {
  set_time_limit(180s)
  var dice = random.new(u64(each(0..100))), from = drawn("YGYG/GYGY/YGYG/GYGY"), to = copy from
  for _ in 0..30 { shuffle_huddle(edit from, edit dice) }
  for _ in 0..30 { shuffle_huddle(edit to, edit dice) }
  from.paint(Cell { x: 20, y: 12 }, :blue)
  to.paint(Cell { x: 19, y: 12 }, :blue)
  handed_out = planned(from, to)
  for _ in 0..3 { shuffle_huddle(edit to, edit dice) }

  // Blue waits, which no fresh plan would have them do.
  waiting = route(:blue, [(20, 12), (20, 12), (19, 12)])
  huddled = repair_of(handed_out, from, to, planned(from, to).steps)
  repair = Repair {
    ..huddled,
    standing: huddled.standing.filter(one => one.costume != :blue) + [waiting],
  }

  plan = mended_or_panic(repair)
  expect plan.routes.has(waiting.lasting(plan.steps))
}

fn shuffle_huddle(edit picture: Picture, edit dice: random.Rng) {
  picture.exchange(
    Cell { x: dice.below(5), y: dice.below(4) },
    Cell { x: dice.below(5), y: dice.below(4) },
  )
}
