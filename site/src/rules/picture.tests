import ./helpers { drawn }

test "a picture lists its dancers lane by lane" {
  picture = drawn(".Y/G.Y")
  expect picture.places().map(place => "{place.costume.name} {place.cell.label()}")
    == ["gold A20", "green B21", "gold B19"]
  expect picture.count(:gold) == 2 and picture.count(:red) == 0 and picture.dancer_count() == 3
}

test "a picture reads back from its lines" (places: List<Place>) {
  var picture = Picture.empty()
  for place in places { picture.paint(place.cell, place.costume) }
  expect Picture.from_lines(picture.lines()) == picture
}

test "lines with an unknown letter, or that don't fit, are refused" {
  expect Picture.from_lines(["Y?"]) is none
  expect Picture.from_lines(["Y".repeat(22)]) is none
  expect Picture.from_lines(List.filled(14, "Y")) is none
}
