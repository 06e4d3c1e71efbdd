import ./show { show_of }

fn signs(pictures: [Str], dancer: Size) -> Text {
  moves(show_of(pictures).changes[0], dancer).map(move => move.sign).join("")
}

test "a card's directions are the dancer's own" {
  expect signs(["/.Y", "/..Y"], 0) == "▲↑··"
  expect signs(["/.Y", "/Y"], 0) == "▲↓··"
  expect signs(["/.Y", ".Y"], 0) == "▲←··"
  expect signs(["/.Y", "//.Y"], 0) == "▲→··"
}

test "a dancer who gives way is told to wait" {
  expect signs([".Y/G", "/..G/.Y"], 0) == "▲○→→"
  expect signs([".Y/G", "/..G/.Y"], 1) == "▲↑↑·"
}

expect summary([:march, :left, :left, :march, :left, :wait, :back, :hold])
  == "3 left, wait 1, 1 back"

expect summary([:march, :hold]) == "Keep your place"
expect printable_changes(show_of(["Y", ".Y", ".......Y", "......Y"])) == 1
