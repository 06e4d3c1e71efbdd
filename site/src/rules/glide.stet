// Where the dancers are drawn partway through a count. The claims allow for the rounding of floats.
import ./card
import ./change { Change, Spot, keeps_the_pace, never_collide }

pub data Point { x: F64, y: F64 }

// No change goes this many cells, which is what keeps the rounding small.
pub const far = 20_000

// Far less than a pixel, and far more than floats are rounded by.
const hair = 1e-6

// `stride` is how much of the count's step has been taken, and `camera` is how many cells the
// camera has come in this change.
pub fn points(change: Change, count: Size, stride: F64, camera: F64) -> List<Point> {
  proved require count < change.counts() and are_in_range(stride, camera)
  claim result.size == change.plan.routes.size
  claim every dancer, point in result {
    is_on_course(point, camera, change, dancer, count, stride)
  } by {
    follows_the_card(change, dancer, count, stride, camera)
  }

  claim are_apart(result) by {
    prove every a in 0..result.size {
      every b in 0..result.size {
        if a != b { are_a_cell_apart(result[a], result[b]) }
      }
    } by {
      keep_clear(change, a, b, count, stride, camera)
    }
  }

  List.filled_by(change.plan.routes.size, dancer => {
    point_between(change.spot(dancer, count), change.spot(dancer, count + 1), stride, camera)
  })
}

fn point_between(from: Spot, to: Spot, stride: F64, camera: F64) -> Point {
  Point { x: between(from.x, to.x, stride) - camera, y: between(from.y, to.y, stride) }
}

pub fn between(from: Int, to: Int, part: F64) -> F64 { F64(from) + F64(to - from) * part }

// Whether a dancer is where their card has taken them, and that far through its next move.
pub spec fn is_on_course(
  point: Point,
  camera: F64,
  change: Change,
  dancer: Size,
  count: Size,
  stride: F64,
) -> Bool {
  (spot, move) = (change.spot(dancer, count), card.move_on(change, dancer, count))
  is_partway(camera + point.x, spot.x, move.dx, stride)
    and is_partway(point.y, spot.y, move.dy, stride)
}

spec fn is_partway(drawn: F64, from: Int, step: Int, stride: F64) -> Bool {
  (drawn - (F64(from) + F64(step) * stride)).abs() <= hair
}

pub spec fn are_apart(crowd: [Point]) -> Bool {
  every i, a in crowd {
    every j, b in crowd { i == j or are_a_cell_apart(a, b) }
  }
}

// The gaps along and across the avenue are added up.
spec fn are_a_cell_apart(a: Point, b: Point) -> Bool {
  (a.x - b.x).abs() + (a.y - b.y).abs() >= 1.0 - hair
}

spec fn are_in_range(stride: F64, camera: F64) -> Bool {
  0.0 <= stride <= 1.0 + 1e-9 and 0.0 <= camera <= F64(far)
}

// One count's step along one axis.
spec fn is_step(from: Int, to: Int) -> Bool { 0 <= from <= far and -1 <= to - from <= 1 }

spec fn is_straight_step(from: Spot, to: Spot) -> Bool {
  is_step(from.x, to.x) and is_step(from.y, to.y) and (from.x == to.x or from.y == to.y)
}

proof fn follows_the_card(change: Change, dancer: Size, count: Size, stride: F64, camera: F64) {
  require dancer < change.plan.routes.size and count < change.counts()
  require are_in_range(stride, camera)

  spec from = change.spot(dancer, count)
  spec to = change.spot(dancer, count + 1)
  claim is_on_course(point_between(from, to, stride, camera), camera, change, dancer, count, stride)

  keeps_the_pace(change, dancer, count)
  rounds_little(from.x, to.x, stride, camera)
  rounds_little(from.y, to.y, stride, camera)
}

proof fn rounds_little(from: Int, to: Int, stride: F64, camera: F64) {
  require is_step(from, to) and are_in_range(stride, camera)
  claim is_partway(between(from, to, stride), from, to - from, stride)
  claim is_partway(camera + (between(from, to, stride) - camera), from, to - from, stride)
}

proof fn keep_clear(change: Change, a: Size, b: Size, count: Size, stride: F64, camera: F64) {
  require a < change.plan.routes.size and b < change.plan.routes.size and a != b
  require count < change.counts() and are_in_range(stride, camera)

  spec a_now = change.spot(a, count)
  spec b_now = change.spot(b, count)
  spec a_next = change.spot(a, count + 1)
  spec b_next = change.spot(b, count + 1)
  claim are_a_cell_apart(
    point_between(a_now, a_next, stride, camera),
    point_between(b_now, b_next, stride, camera),
  )

  keeps_the_pace(change, a, count)
  keeps_the_pace(change, b, count)
  never_collide(change, a, b, count)
  never_collide(change, a, b, count + 1)
  pass_clear(a_now, a_next, b_now, b_next, stride, camera)
}

// Either the gap on one axis lasts all through the step, or one opens as fast as the other closes.
proof fn pass_clear(a: Spot, a_next: Spot, b: Spot, b_next: Spot, stride: F64, camera: F64) {
  require is_straight_step(a, a_next) and is_straight_step(b, b_next)
  require a != b and a_next != b_next and (a_next != b or b_next != a)
  require are_in_range(stride, camera)
  claim are_a_cell_apart(
    point_between(a, a_next, stride, camera),
    point_between(b, b_next, stride, camera),
  )

  spec one = point_between(a, a_next, stride, camera)
  spec other = point_between(b, b_next, stride, camera)
  is_gap(a.x, a_next.x, b.x, b_next.x, stride, camera)
  is_gap(a.y, a_next.y, b.y, b_next.y, stride, camera)
  adds_up(
    a.x - b.x,
    a_next.x - b_next.x,
    a.y - b.y,
    a_next.y - b_next.y,
    stride,
    one.x - other.x,
    one.y - other.y,
  )
}

// This is tighter than `is_partway`, so that two such errors add up to less than a hair.
spec fn is_between(drawn: F64, from: Int, to: Int, stride: F64) -> Bool {
  (drawn - (F64(from) + F64(to - from) * stride)).abs() <= 1e-8
}

// The gap between two dancers on one axis changes evenly with the stride.
proof fn is_gap(a: Int, a_next: Int, b: Int, b_next: Int, stride: F64, camera: F64) {
  require is_step(a, a_next) and is_step(b, b_next) and are_in_range(stride, camera)

  spec one = between(a, a_next, stride)
  spec other = between(b, b_next, stride)
  claim is_between(one - other, a - b, a_next - b_next, stride)
  claim is_between((one - camera) - (other - camera), a - b, a_next - b_next, stride)
}

spec fn lasts(gap: Int, next: Int) -> Bool { (gap > 0 and next > 0) or (gap < 0 and next < 0) }

proof fn adds_up(x: Int, x_next: Int, y: Int, y_next: Int, stride: F64, dx: F64, dy: F64) {
  require x.abs() <= far and y.abs() <= far and (x_next - x).abs() <= 2 and (y_next - y).abs() <= 2
  require 0.0 <= stride <= 1.0 + 1e-9
  require is_between(dx, x, x_next, stride) and is_between(dy, y, y_next, stride)
  require lasts(x, x_next)
    or lasts(y, y_next)
    or (x != 0 and x_next == 0 and y == 0 and y_next != 0)
    or (y != 0 and y_next == 0 and x == 0 and x_next != 0)
  claim dx.abs() + dy.abs() >= 1.0 - hair

  is_wide(x, x_next, stride, dx)
  is_wide(y, y_next, stride, dy)
}

// The least that a drawn gap can be, given the whole cells before and after the step.
proof fn is_wide(gap: Int, next: Int, stride: F64, drawn: F64) {
  require gap.abs() <= far and (next - gap).abs() <= 2
  require 0.0 <= stride <= 1.0 + 1e-9 and is_between(drawn, gap, next, stride)
  claim 0.0 <= drawn.abs() <= 1e6
  claim if gap > 0 and next > 0 { drawn >= 1.0 - 1e-7 } by { cases next - gap }
  claim if gap < 0 and next < 0 { drawn <= -1.0 + 1e-7 } by { cases next - gap }
  claim if gap != 0 and next == 0 { drawn.abs() >= 1.0 - stride - 1e-7 } by { cases next - gap }
  claim if gap == 0 and next != 0 { drawn.abs() >= stride - 1e-7 } by { cases next - gap }
}
