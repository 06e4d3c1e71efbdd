import ./helpers { show_of }

fn signs(pictures: [Str], dancer: Size) -> Text {
  moves(show_of(pictures).changes[0], dancer).map(move => move.sign).join("")
}

test "a card's directions are the dancer's own" {
  expect signs(["/.Y", "/..Y"], 0) == "▲↑··"
  expect signs(["/.Y", "/Y"], 0) == "▲↓··"
  expect signs(["/.Y", ".Y"], 0) == "▲←··"
  expect signs(["/.Y", "//.Y"], 0) == "▲→··"
}

test "a dancer who gives way is told to wait" {
  expect signs([".Y/G", "/..G/.Y"], 0) == "▲○→→"
  expect signs([".Y/G", "/..G/.Y"], 1) == "▲↑↑·"
}

expect summary([:march, :left, :left, :march, :left, :wait, :back, :hold])
  == "3 left, wait 1, 1 back"

test "a summary reads back as the dancer's own steps and waits" (all_moves: List<Move>) {
  own = all_moves.filter(move => move is not :march | :hold)
  var said = List<Move>()
  if summary(all_moves) != "Keep your place" {
    for run in summary(all_moves).split_text(", ") {
      [first, second] = run.words().list() else panic("a run should have two words")
      (name, times) = if first == "wait" { (first, second) } else { (second, first) }
      move = Move.from_name(name) else panic("that isn't a move")
      said.append(List.filled(times.to_int() else panic("that isn't a number"), move))
    }
  }

  expect said == own
}

expect summary([:march, :hold]) == "Keep your place"
expect printable_changes(show_of(["Y", ".Y", ".......Y", "......Y"])) == 1
