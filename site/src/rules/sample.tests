import ./helpers { show_for, verdicts_for }

test "every change of the sample is accepted" {
  expect verdicts_for(parade()).all(verdict => verdict is :accepted(_))
}

test "the sample's changes need at most 10, 14, 14 and 10 beats" {
  changes = show_for(parade()).changes
  for index, beats in [10, 14, 14, 10] { expect changes[index].needed() <= beats }
}
