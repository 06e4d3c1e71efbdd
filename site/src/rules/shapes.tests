import ./headcount
import ./helpers { drawn }
import ./picture { Place }

test "a shape keeps every costume's count" (places: List<Place>, shape: Shape) {
  var picture = Picture.empty()
  for place in places { picture.paint(place.cell, place.costume) }
  expect headcount.mismatches(picture, arrange(picture, shape)).is_empty()
}

test "a full section can be arranged too" {
  picture = Picture { cells: List.filled_by(cell_count, i => some(Costume.all[i % 5])) }
  expect headcount.mismatches(picture, arrange(picture, Shape.all[each(0..8)])).is_empty()
}

test "the rarest costume is at a diamond's core" {
  lines = arrange(drawn("GGGGY"), :diamond).lines()
  expect lines[5..8].map(line => Text(line[9..12])) == [".G.", "GYG", ".G."]
}
