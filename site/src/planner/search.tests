import codec
import random
import sha256
import ../rules/costume { Costume }
import ../rules/helpers { drawn }

// Runs a whole search. Returns none if it gets stuck.
fn find_plan(from: Picture, to: Picture) -> Plan? {
  var search = Search(from, to)
  loop {
    match search.advance() {
      :searching => {}
      :found(plan) => return plan
      :stuck => return none
    }
  }
}

pub fn planned(from: Picture, to: Picture) -> Plan {
  find_plan(from, to) else panic("the search got stuck")
}

fn labels(from: Str, to: Str) -> List<Text> {
  planned(drawn(from), drawn(to)).routes
    .map(route => route.cells.map(cell => cell.label()).join(" "))
}

expect labels("", "").is_empty()
expect labels("YG", "YG") == ["A21", "A20"]

test "a line shifts along, rather than sending its last dancer to the front" {
  expect labels("YYY", ".YYY") == ["A21 A20", "A20 A19", "A19 A18"]
}

test "a dancer whose way is clear sets off at once" {
  expect labels("Y/G", "...Y/.G") == ["A21 A20 A19 A18", "B21 B20 B20 B20"]
}

test "where two paths cross, one dancer waits" {
  expect labels(".Y/G", "/..G/.Y") == ["A20 A20 B20 C20", "B21 B20 B19 B19"]
}

test "two neighbors in a corner trade places by going round each other" {
  expect planned(drawn("YG"), drawn("GY")).steps == 3
}

test "a dancer who is walled in gets out" {
  expect planned(drawn("YYY/YGY/YYY"), drawn("YYY...G/Y.Y/YYY")).steps <= 7
}

// Fills the section from the back, a rank at a time.
fn packed(costumes: [Costume]) -> Picture {
  var picture = Picture.empty()
  for i, costume in costumes {
    picture.paint(Cell { x: i / grid.width, y: i % grid.width }, costume)
  }

  picture
}

fn bands(dancers: Int, costumes: Int) -> List<Costume> {
  List.filled_by(dancers, i => Costume.all[i * costumes / dancers])
}

type Crowd = Int where 0 <= it <= 140
type Huddle = Int where 0 <= it <= 52
type CostumeCount = Int where 1 <= it <= 6

test "scattered dancers are always planned" (dancers: Crowd, costumes: CostumeCount, seed: u16) {
  set_time_limit(120s)
  var rng = random.new(seed), from = packed(bands(dancers, costumes)), to = copy from
  rng.shuffle(edit from.cells)
  rng.shuffle(edit to.cells)
  expect planned(from, to).steps <= 32
}

test "solid bands trade places" {
  set_time_limit(120s)
  order = bands(each(26, 65, 104), each(2, 3, 6))
  expect planned(packed(order), packed(order.reversed())).steps <= 16
}

test "the search ends even if there's no room to move" {
  set_time_limit(120s)
  order = bands(grid.cell_count, 2)
  expect find_plan(packed(order), packed(order.reversed())) is none
}

test "dancers who are shuffled in a corner are always planned" (
  dancers: Huddle,
  costumes: CostumeCount,
  seed: u16,
) {
  set_time_limit(120s)
  order = bands(dancers, costumes)
  var rng = random.new(seed), shuffled = copy order
  rng.shuffle(edit shuffled)
  expect planned(packed(order), packed(shuffled)).steps <= 20
}

// A short name for everyone's routes, which doesn't depend on the order that they're in.
fn fingerprint(from: Picture, to: Picture) -> Text {
  routes = planned(from, to).routes.map(route => route.cells.map(cell => cell.label()).join(" "))
  codec.hex(sha256.sha256(routes.sorted().join("\n"))[..4])
}

fn scattered_fingerprint(dancers: Int, costumes: Int) -> Text {
  var rng = random.new(1), from = packed(bands(dancers, costumes)), to = copy from
  rng.shuffle(edit from.cells)
  rng.shuffle(edit to.cells)
  fingerprint(from, to)
}

fn bands_fingerprint(dancers: Int, costumes: Int) -> Text {
  order = bands(dancers, costumes)
  fingerprint(packed(order), packed(order.reversed()))
}

// A file holds no routes, so if this fails, reprinted cards will collide with those that people
// hold. Scattered dancers show a change to the matching, and bands one to the haggling. The last
// takes most of the work that's allowed.
test "the planner gives the routes that it always has" {
  set_time_limit(180s)
  expect scattered_fingerprint(20, 2) == "3bd3308d"
  expect scattered_fingerprint(77, 4) == "a6a425ad"
  expect scattered_fingerprint(140, 1) == "fbf45a78"
  expect scattered_fingerprint(140, 6) == "b64ed6f8"
  expect bands_fingerprint(65, 3) == "d7ef70d7"
  expect bands_fingerprint(208, 2) == "f0ece0bf"
}
