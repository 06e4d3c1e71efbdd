import ../planner/search { planned }
import ./rehearsal

test "every change of the sample is accepted" {
  sample = parade()
  answers =
    Map.of(rehearsal.matching_links(sample), link => (link, some(planned(link.from, link.to))))
  expect rehearsal.verdicts(sample, answers).all(verdict => verdict is :accepted(_))
}
