// Nobody changes costume, joins or leaves, so two pictures can only be linked if they have the same
// number of each costume.
import ./costume { Costume }
import ./picture { Picture }

pub data Mismatch { key costume: Costume, before: Int, after: Int }

// A costume is reported just when its counts differ, once, and with both of them.
pub spec fn is_exact_report(report: [Mismatch], from: Picture, to: Picture) -> Bool {
  (every costume: Costume {
    (from.count(costume) != to.count(costume)) == any found in report { found.costume == costume }
  })
    and (every found in report {
      found.before == from.count(found.costume) and found.after == to.count(found.costume)
    })
    and every i in 1..report.size { Int(report[i - 1].costume) < Int(report[i].costume) }
}

pub fn mismatches(from: Picture, to: Picture) -> List<Mismatch> {
  claim is_exact_report(result, from, to)

  var found = List<Mismatch>()
  for costume in Costume.all {
    (before, after) = (from.count(costume), to.count(costume))
    if before != after { found.push(Mismatch { costume, before, after }) }
  }

  found
}

pub fn Mismatch.sentence(self) -> Text {
  gap = if @after > @before { "{@after - @before} too many" } else { "{@before - @after} missing" }
  "{@costume.label}: {@before} before, {@after} after, so {gap}"
}
