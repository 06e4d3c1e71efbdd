import ./helpers { drawn }

fn report(from: Str, to: Str) -> List<Text> {
  mismatches(drawn(from), drawn(to)).map(found => found.sentence())
}

expect report("YYG", "G/.Y/Y").is_empty()
expect report("", "R") == ["Red: 0 before, 1 after, so 1 too many"]

test "equal totals don't hide a change of costume" {
  expect report("YYYGB", "YGGGB")
    == ["Gold: 3 before, 1 after, so 2 missing", "Green: 1 before, 3 after, so 2 too many"]
}
