// Nobody changes costume, joins or leaves, so two pictures can only be linked if they have the same
// number of each costume.
import ./costume { Costume }
import ./picture { Picture }

pub data Mismatch { key costume: Costume, before: Int, after: Int }

pub fn mismatches(from: Picture, to: Picture) -> List<Mismatch> {
  // A costume is reported just when its counts differ, once, and with both of them.
  claim every costume: Costume {
    (from.count(costume) != to.count(costume)) == any found in result { found.costume == costume }
  }

  claim every found in result {
    found.before == from.count(found.costume) and found.after == to.count(found.costume)
  }

  claim every i in 1..result.size { Int(result[i - 1].costume) < Int(result[i].costume) }

  var found = List<Mismatch>()
  for costume in Costume.all {
    (before, after) = (from.count(costume), to.count(costume))
    if before != after { found.push(Mismatch { costume, before, after }) }
  }

  found
}

pub fn Mismatch.sentence(self) -> Text {
  gap = if @after > @before { "{@after - @before} too many" } else { "{@before - @after} missing" }
  "{@costume.label}: {@before} before, {@after} after, so {gap}"
}
