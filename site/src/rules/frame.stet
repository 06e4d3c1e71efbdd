// What a show looks like at one instant, to a camera that glides down the avenue beside it.
import ./change { Change }
import ./show { Show }

pub data Point { x: F64, y: F64 }

pub data Frame {
  change_index: Size,
  // Which beat of that change it is, from 1.
  beat: Int,
  // How many cells the camera has come since the show began.
  travelled: F64,
  // How far ahead of the camera the section's grid is, since the section marches in strides.
  lead: F64,
  // Where each dancer is, as the camera sees them.
  dancers: List<Point>,
}

// `time` is in beats since the show began. Returns none if the show has no changes.
pub fn frame_at(show: Show, time: F64) -> Frame? {
  var start = 0.0
  for index, change in show.changes {
    end = start + F64(change.beats())
    if time <= end or index == show.changes.size - 1 {
      return frame_within(change, index, min(time, end) - start, show.advance_before(index))
    }

    start = end
  }

  none
}

fn frame_within(change: Change, change_index: Size, time: F64, advance_before: Int) -> Frame {
  counts = time * F64(change.rhythm.pace)
  done = counts.floor().to_int_clamped(0, change.counts() - 1)
  stride = ease(counts - F64(done))
  camera = F64(change.advance()) * time / F64(change.beats())
  Frame {
    change_index,
    beat: time.ceil().to_int_clamped(1, change.beats()),
    travelled: F64(advance_before) + camera,
    lead: between(change.rhythm.marched(done), change.rhythm.marched(done + 1), stride) - camera,
    dancers: List.filled_by(change.plan.routes.size, dancer => {
      (from, to) = (change.spot(dancer, done), change.spot(dancer, done + 1))
      Point { x: between(from.x, to.x, stride) - camera, y: between(from.y, to.y, stride) }
    }),
  }
}

// A step starts and lands a little slower than its middle.
fn ease(part: F64) -> F64 { (part + part * part * (3.0 - 2.0 * part)) / 2.0 }

fn between(from: Int, to: Int, part: F64) -> F64 { F64(from) + F64(to - from) * part }
