// What a show looks like at one instant, to a camera that glides down the avenue beside it.
import ./change { Beats, Change, max_beats }
import ./glide { Point, are_apart, between, far, is_on_course }
import ./rhythm { Pace }
import ./show { Show }

pub data Frame {
  change_index: Size,
  // Which beat of that change it is, from 1.
  beat: Int,
  // Which count of that change it is, from 0, and how much of its step has been taken, from 0 to 1.
  count: Size,
  stride: F64,
  // How many cells the camera has come in this change, and since the show began.
  camera: F64,
  travelled: F64,
  // How far ahead of the camera the section's grid is, since the section marches in strides.
  lead: F64,
  // Where each dancer is, as the camera sees them.
  dancers: List<Point>,
}

// `time` is in beats since the show began. After the end, it's the last frame.
pub fn frame_at(show: Show, time: F64) -> Frame? {
  require time >= 0.0
  claim (result is none) == show.changes.is_empty()
  claim if result is some(frame) { is_at_time(frame, show, time) }
  claim if result is some(frame) { follows_the_cards(frame, show.changes[frame.change_index]) }
  claim if result is some(frame) {
    identical(frame.travelled, F64(show.advance_before(frame.change_index)) + frame.camera)
  }

  claim if result is some(frame) { are_apart(frame.dancers) }

  var start = 0
  for index, change in show.changes {
    invariant start == show.beats_before(index) and F64(start) <= time
    invariant index < show.changes.size or index == 0

    end = start + change.beats()
    prove end == show.beats_before(index + 1)
    if time <= F64(end) or index == show.changes.size - 1 {
      elapsed = min(time - F64(start), F64(change.beats()))
      return frame_within(change, index, elapsed, show.advance_before(index))
    }

    start = end
  }

  none
}

// Whether the frame is of the change, the count and the part of it that are danced at this time.
spec fn is_at_time(frame: Frame, show: Show, time: F64) -> Bool {
  change = show.changes.get(frame.change_index) else return false
  start = show.beats_before(frame.change_index)
  F64(start) <= time
    and (time <= F64(start + change.beats()) or frame.change_index == show.changes.size - 1)
    and is_within(frame, change, min(time - F64(start), F64(change.beats())))
}

spec fn is_within(frame: Frame, change: Change, time: F64) -> Bool {
  part = time * F64(change.rhythm.pace) - F64(frame.count)
  frame.count < change.counts() and is_part(part) and frame.stride == ease(part)
}

// From 0 to 1, with room for rounding.
spec fn is_part(part: F64) -> Bool { 0.0 <= part <= 1.0 + 1e-10 }

spec fn follows_the_cards(frame: Frame, change: Change) -> Bool {
  frame.dancers.size == change.plan.routes.size and every dancer, point in frame.dancers {
    is_on_course(point, frame.camera, change, dancer, frame.count, frame.stride)
  }
}

fn frame_within(change: Change, change_index: Size, time: F64, advance_before: Int) -> Frame {
  proved require 0.0 <= time <= F64(change.beats())
  claim result.change_index == change_index
    and identical(result.travelled, F64(advance_before) + result.camera)
  claim is_within(result, change, time)
  claim follows_the_cards(result, change) and are_apart(result.dancers)

  (count, part) = count_at(time, change.beats(), change.rhythm.pace)
  stride = ease(part)
  camera = camera_at(time, change.beats(), change.advance())
  Frame {
    change_index,
    beat: time.ceil().to_int_clamped(1, change.beats()),
    count,
    stride,
    camera,
    travelled: F64(advance_before) + camera,
    lead: between(change.rhythm.marched(count), change.rhythm.marched(count + 1), stride) - camera,
    dancers: glide.points(change, count, stride, camera),
  }
}

// The count that's being danced, and how much of it has passed. The very end is in the last count.
fn count_at(time: F64, beats: Beats, pace: Pace) -> (Size, F64) {
  proved require 0.0 <= time <= F64(beats)
  claim result.0 < beats * pace
  claim result.1 == time * F64(pace) - F64(result.0) and is_part(result.1)

  counts = time * F64(pace)
  count = counts.floor().to_int_clamped(0, beats * pace - 1)
  prove F64(count) <= counts
  prove counts <= F64(count + 1) + 1e-11
  (count, counts - F64(count))
}

// The camera keeps an even speed through a change.
fn camera_at(time: F64, beats: Beats, advance: Size) -> F64 {
  proved require 0.0 <= time <= F64(beats) and advance <= max_beats
  claim 0.0 <= result <= F64(far)

  F64(advance) * time / F64(beats)
}

// A step starts and lands a little slower than its middle.
fn ease(part: F64) -> F64 {
  claim if part == 0.0 or part == 1.0 { result == part }
  claim if is_part(part) { 0.0 <= result <= 1.0 + 1e-9 }
  tested claim if is_part(part) { (result - part).abs() <= 0.05 }

  (part + part * part * (3.0 - 2.0 * part)) / 2.0
}
