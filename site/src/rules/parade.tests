import ./helpers { handed_out, parade_of }
import ./picture { Place }

test "a new formation copies the one before it, under an id of its own" {
  var parade = parade_of(["Y", ".Y", "..Y"])
  parade.remove(0)
  parade.add_after(0)
  expect parade.formations.map(formation => formation.id) == [2, 1, 3]
  expect parade.formations[1].picture == parade.formations[0].picture
  expect parade.name_at(1) == "Formation 2"
}

fn edition_changes(parade: Parade) -> List<Size?> {
  List.filled_by(parade.formations.size - 1, index => parade.edition_change_at(index))
}

test "an added formation counts as a deleted one just while it stands where that one did" {
  var parade = handed_out(parade_of(["Y", "Y", "Y", "Y"]))
  parade.add_after(1)
  expect edition_changes(parade) == [0, none, 1, 2]
  parade.remove(1)
  expect edition_changes(parade) == [0, 1, 2]
  parade.formations.swap(1, 3)
  expect edition_changes(parade) == [2, 1, none]
  parade.remove(2)
  expect edition_changes(parade) == [2, 1]
}

test "the formation that an edition opened with isn't an added one, and its copy is" {
  var parade = json.decode<Parade>(json.encode(handed_out(parade_of(["Y", "Y", "Y", "Y"]))))
  parade.remove(1)
  parade.formations.swap(0, 1)
  expect edition_changes(parade) == [none, 2]
  parade.remove(1)
  parade.add_after(0)
  expect edition_changes(parade) == [0, 2]
}

test "a parade keeps from one to sixteen formations" {
  var parade = Parade.blank()
  parade.remove(0)
  expect parade.formations.size == 1
  for _ in 0..20 { parade.add_after(0) }
  expect parade.formations.size == 16
}

test "any parade reads back from its file" (
  title: Text,
  others: List<(Text, List<Place>, Beats)>,
  rhythm: Rhythm,
  tempo: Tempo,
) {
  var parade = Parade { ..Parade.blank(), title, rhythm, tempo }
  for i, (name, places, beats) in others[..min(others.size, max_formations - 1)] {
    var picture = Picture.empty()
    for place in places { picture.paint(place.cell, place.costume) }
    parade.formations.insert(0, Formation { id: i + 2, name, picture, beats })
  }

  expect json.try_decode<Parade>(json.pretty(json.encode(parade))) == parade
}

test "a parade reads back from JSON, unless that breaks its limits" {
  parade = parade_of(["YG", "G/.Y"])
  text = json.encode(parade)
  expect json.try_decode<Parade>(text) == parade
  for (right, wrong) in [
    (`"id":2`, `"id":1`),
    (`"beats":4`, `"beats":0`),
    (`"pace":1`, `"pace":4`),
    ("YG", "Y?"),
  ] {
    expect json.try_decode<Parade>(text.replace(right, wrong)) is none
  }
}
