import ./rehearsal { answers_for }

test "every change of the sample is accepted" {
  sample = parade()
  expect rehearsal.verdicts(sample, answers_for(sample)).all(verdict => verdict is :accepted(_))
}

test "the sample's changes need at most 10, 14, 14 and 10 beats" {
  sample = parade()
  changes = rehearsal.playable_show(sample, answers_for(sample)).changes
  for index, beats in [10, 14, 14, 10] { expect changes[index].needed() <= beats }
}
