import ./helpers { show_of }

fn on_avenue(show: Show, time: F64) -> F64? {
  frame = try frame_at(show, time)
  frame.travelled + frame.dancers[0].x
}

test "a dancer glides from cell to cell, through one change and the next" {
  show = show_of(["Y", "..Y", ".Y"])
  expect on_avenue(show, 0.0) == 0.0
  expect on_avenue(show, 1.5) == 1.5
  expect on_avenue(show, 4.0) == 3.0
  expect on_avenue(show, 5.0) == 4.0
  expect on_avenue(show, 5.5) == 3.5
  expect on_avenue(show, 99.0) == 3.0
}

test "the instant that a change ends belongs to its last beat" {
  show = show_of(["Y", "..Y", ".Y"])
  expect frame_at(show, 4.0) is some(Frame { change_index: 0, beat: 4, .. })
  expect frame_at(show, 4.1) is some(Frame { change_index: 1, beat: 1, .. })
}

expect frame_at(show_of(["Y"]), 0.0) is none

test "a dancer who follows another round a corner stays a cell behind" {
  show = show_of(["YG", ".Y/.G"])
  frame = frame_at(show, 1.5) else panic("there should be a frame")
  expect frame.dancers.map(point => (frame.travelled + point.x, point.y))
    == [(1.5, 0.0), (2.0, 0.5)]
}
