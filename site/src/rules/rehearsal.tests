import ./helpers { answers_for, parade_of }

test "each change is judged by itself, and the show stops at a mismatch" {
  parade = parade_of(["Y", "...Y", ".......Y", "YY", ".YY"])
  answers = answers_for(parade)
  expect verdicts(parade, answers) == [
    :accepted(4),
    :late(6),
    :mismatched([Mismatch { costume: :gold, before: 1, after: 2 }]),
    :accepted(2),
  ]
  expect playable_show(parade, answers).changes.size == 2
}

test "each change is played in the beats of the formation that it leads to" {
  var parade = parade_of(["Y", "...Y", ".......Y", "......Y"])
  for index, beats in [99, 7, 5, 3] { parade.formations[index].beats = beats }
  answers = answers_for(parade)
  show = playable_show(parade, answers)
  expect verdicts(parade, answers) == [:accepted(4), :late(6), :accepted(2)]
  expect show.changes.map(change => Int(change.beats())) == [7, 6, 3]
  expect card.printable_changes(show) == 1
}

test "a change that has no plan isn't played" {
  parade = parade_of(["Y", ".Y", "..Y"])
  var answers = Answers()
  answers.record(link_at(parade, 0), :gave_up)
  expect verdicts(parade, answers) == [:stuck, :planning]
  expect playable_show(parade, answers).changes.is_empty()
}
