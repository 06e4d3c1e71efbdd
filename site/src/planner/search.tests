import codec
import random
import sha256
import ../rules/grid
import ../rules/helpers as rule_helpers { drawn, placed }
import ./helpers { bands, packed, plan_in, planned, run_to_the_end, scattered, searched }
import ./matching { fewest_steps, least_effort }

fn labels(from: Str, to: Str) -> List<Text> {
  planned(drawn(from), drawn(to)).routes
    .map(route => route.cells.map(cell => cell.label()).join(" "))
}

expect labels("", "").is_empty()
expect labels("YG", "YG") == ["A21", "A20"]

test "a line shifts along, rather than sending its last dancer to the front" {
  expect labels("YYY", ".YYY") == ["A21 A20", "A20 A19", "A19 A18"]
}

test "a dancer whose way is clear sets off at once" {
  expect labels("Y/G", "...Y/.G") == ["A21 A20 A19 A18", "B21 B20 B20 B20"]
}

test "where two paths cross, one dancer waits" {
  expect labels(".Y/G", "/..G/.Y") == ["A20 A20 B20 C20", "B21 B20 B19 B19"]
}

test "two neighbors in a corner trade places by going round each other" {
  expect planned(drawn("YG"), drawn("GY")).steps == 3
}

test "a dancer who is walled in gets out" {
  expect planned(drawn("YYY/YGY/YYY"), drawn("YYY...G/Y.Y/YYY")).steps <= 7
}

type Throng = Int where 0 <= it <= 140
type Huddle = Int where 0 <= it <= 52
type CostumeCount = Int where 1 <= it <= 6

test "scattered dancers are always planned" (dancers: Throng, costumes: CostumeCount, seed: u16) {
  set_time_limit(120s)
  (from, to) = scattered(dancers, costumes, seed)
  expect planned(from, to).steps <= 32
}

type FullCrowd = Int where 0 <= it <= grid.cell_count
type Handful = Int where 1 <= it <= 6

test "a change is longer than the best matching's longest walk only after a collision" (
  dancers: FullCrowd,
  costumes: CostumeCount,
  seed: u16,
) {
  set_time_limit(120s)
  (from, to) = scattered(dancers, costumes, seed)
  var search = Search(from, to)
  expect search.crowd.traffic.steps == fewest_steps(from, to)
  if not search.crowd.walkers.any(walker => search.crowd.traffic.collides(walker)) {
    expect search.advance() is :found(plan) and plan.steps == fewest_steps(from, to)
  }
}

test "within the longest walk of any costume, the walks start as short as they can be" (
  each_costume: Handful,
  costumes: CostumeCount,
  seed: u16,
) {
  set_time_limit(120s)
  (from, to) = scattered(each_costume * costumes, costumes, seed)
  walks = Search(from, to).crowd.walkers.map(walker => {
    Cell.from_index(walker.track[0]).distance(Cell.from_index(walker.track[walker.track.size - 1]))
  })

  expect walks.max() == fewest_steps(from, to)
  expect walks.sum(walk => walk.pow(4)) == least_effort(from, to, fewest_steps(from, to))
}

test "these crowds in one costume get past each other in the fewest steps" {
  set_time_limit(120s)
  (from, to) = scattered(each(3, 12, 40, 77, 140), 1, u16(each(0..20)))
  expect planned(from, to).steps == fewest_steps(from, to)
}

test "trying quicker matchings first gives a shorter plan, or else the very same one" {
  set_time_limit(120s)
  (from, to) = scattered(140, 2, u16(each(0..50)))
  cheapest = matching.ever_quicker(from, to)[..1]
  plain = plan_in(run_to_the_end(start_on_quickest(from, to, cheapest, 0)))
  plan = planned(from, to)
  expect plan.steps < plain.steps or plan.routes == plain.routes
}

test "running out of work on a quicker matching doesn't end the search" {
  (from, to) = scattered(140, 2, 12)
  var search = Search(from, to)
  search.work_limit = 0
  expect plan_in(run_to_the_end(search)).routes == planned(from, to).routes
}

// Green and blue trade places along a lane, so one of them takes two steps more to go round.
test "nobody is sent further when dancers who are in each other's way set the length" {
  gap = each(1..=5)
  plan = planned(
    placed("A6 C4 D2", green: "M21", blue: "M{21 - gap}"),
    placed("A1 C4 D1", green: "M{21 - gap}", blue: "M21"),
  )

  expect plan.steps == max(4, gap + 2)
  keeps_their_place = plan.routes.any(route => route.cells.all(cell => cell.label() == "C4"))
  expect keeps_their_place == (plan.steps > 4)
}

test "solid bands trade places" {
  set_time_limit(120s)
  order = bands(each(26, 65, 104), each(2, 3, 6))
  expect planned(packed(order), packed(order.reversed())).steps <= 16
}

test "the search ends even if there's no room to move" {
  set_time_limit(120s)
  order = bands(grid.cell_count, 2)
  expect searched(packed(order), packed(order.reversed())) is :gave_up
}

test "dancers who are shuffled in a corner are always planned" (
  dancers: Huddle,
  costumes: CostumeCount,
  seed: u16,
) {
  set_time_limit(120s)
  order = bands(dancers, costumes)
  var rng = random.new(seed), shuffled = copy order
  rng.shuffle(edit shuffled)
  expect planned(packed(order), packed(shuffled)).steps <= 20
}

// A short name for everyone's routes, which doesn't depend on the order that they're in.
fn fingerprint(from: Picture, to: Picture) -> Text {
  routes = planned(from, to).routes.map(route => route.cells.map(cell => cell.label()).join(" "))
  codec.hex(sha256.sha256(routes.sorted().join("\n"))[..4])
}

fn scattered_fingerprint(dancers: Int, costumes: Int, seed: u16 = 1) -> Text {
  (from, to) = scattered(dancers, costumes, seed)
  fingerprint(from, to)
}

fn bands_fingerprint(dancers: Int, costumes: Int) -> Text {
  order = bands(dancers, costumes)
  fingerprint(packed(order), packed(order.reversed()))
}

// A file with no edition holds no routes, so if this fails, reprinted cards will collide with those
// that people hold. Scattered dancers show a change to the matching, and bands one to the haggling.
// The last takes most of the work that's allowed.
test "the planner gives the routes that it always has" {
  set_time_limit(180s)
  expect scattered_fingerprint(20, 2) == "3bd3308d"
  expect scattered_fingerprint(77, 4) == "a6a425ad"
  expect scattered_fingerprint(140, 1) == "fbf45a78"
  expect scattered_fingerprint(140, 6) == "b64ed6f8"
  expect bands_fingerprint(65, 3) == "d7ef70d7"
  expect bands_fingerprint(208, 2) == "f0ece0bf"
}

test "it does so too where a quicker matching is used, and where one is given up" {
  set_time_limit(120s)
  expect scattered_fingerprint(140, 2, seed: 10) == "07e3c9a7"
  expect scattered_fingerprint(140, 2, seed: 12) == "13b590b6"
}
