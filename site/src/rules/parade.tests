import ./helpers { parade_of }

test "a new formation copies the one before it, under an id of its own" {
  var parade = parade_of(["Y", ".Y", "..Y"])
  parade.remove(0)
  parade.add_after(0)
  expect parade.formations.map(formation => formation.id) == [2, 1, 3]
  expect parade.formations[1].picture == parade.formations[0].picture
  expect parade.name_at(1) == "Formation 2"
}

test "a parade keeps from one to sixteen formations" {
  var parade = Parade.blank()
  parade.remove(0)
  expect parade.formations.size == 1
  for _ in 0..20 { parade.add_after(0) }
  expect parade.formations.size == 16
}

test "a parade reads back from JSON, unless that breaks its limits" {
  parade = parade_of(["YG", "G/.Y"])
  text = json.encode(parade)
  expect json.try_decode<Parade>(text) == parade
  for (right, wrong) in [
    (`"id":2`, `"id":1`),
    (`"beats":4`, `"beats":0`),
    (`"pace":1`, `"pace":4`),
    ("YG", "Y?"),
  ] {
    expect json.try_decode<Parade>(text.replace(right, wrong)) is none
  }
}
