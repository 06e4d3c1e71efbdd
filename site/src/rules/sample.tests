import ./rehearsal { answers_for }

test "every change of the sample is accepted" {
  sample = parade()
  expect rehearsal.verdicts(sample, answers_for(sample)).all(verdict => verdict is :accepted(_))
}
