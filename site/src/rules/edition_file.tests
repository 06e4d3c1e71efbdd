import ./helpers { parade_of, route }
import ./parade { Parade }

// Gold waits for green to cross, and then each takes a step or two more.
const saved = """
  \{"number":2,"highest":7,"opening":[".Y","G"],"changes":[
  \{"formation_id":2,"picture":["","..G",".Y"],"beats":6,"rhythm":\{"pace":1,"march_gap":4}},
  \{"formation_id":3,"picture":["..G","","Y"],"beats":5,"rhythm":\{"pace":1,"march_gap":4}}],
  "cards":[
  \{"number":3,"edition":1,"start":"B21","routes":["FF","L"]},
  \{"number":6,"edition":2,"start":"A20","routes":["WRR","WB"]}]}
  """

test "a saved edition gives each dancer their routes, number and mark" {
  edition = json.decode<Edition>(saved)
  expect edition.number == 2 and edition.highest == 7 and edition.formation_ids == [2, 3]
  expect edition.stamps == [Stamp { number: 6, edition: 2 }, Stamp { number: 3, edition: 1 }]
  expect edition.show.changes.map(change => Int(change.allowed)) == [6, 5]
  expect edition.show.changes[0].plan.routes == [
    route(:gold, [(1, 0), (1, 0), (1, 1), (1, 2)]),
    route(:green, [(0, 1), (1, 1), (2, 1), (2, 1)]),
  ]
  expect edition.show.changes[1].plan.routes
    == [route(:gold, [(1, 2), (1, 2), (0, 2)]), route(:green, [(2, 1), (2, 0), (2, 0)])]
}

test "a parade's edition reads back from its file, and an older file has none" {
  parade = Parade { ..parade_of(["Y"]), edition: json.decode<Edition>(saved) }
  expect json.decode<Parade>(json.pretty(json.encode(parade))) == parade
  expect json.decode<Parade>(`{"title":"","formations":[{"id":1,"name":"","picture":[]}]}`).edition
    is none
}

test "a damaged or unsafe edition is refused" {
  (right, wrong) = each(
    // Two share a cell, or pass through each other.
    (`"WRR"`, `"RR"`),
    (`["FF","L"]`, `["FLRF","L"]`),
    // A route leaves the section, ends in the wrong place, has a strange letter, or takes too long.
    (`"WB"`, `"BBF"`),
    (`"WB"`, `"WF"`),
    (`"WB"`, `"?B"`),
    (`"WRR"`, `"WWWRR"`),
    // A route or a card is missing, or is extra.
    (`["FF","L"]`, `["FF"]`),
    (`["FF","L"]`, `["FF","L",""]`),
    (`"start":"A20"`, `"start":"B21"`),
    (`{"number":3,"edition":1,"start":"B21","routes":["FF","L"]},`, ""),
    (`"cards":[`, `"cards":[{"number":1,"edition":1,"start":"M1","routes":["",""]},`),
    // A dancer changes costume.
    (`"..G","","Y"`, `"..B","","Y"`),
    // The numbers, marks or formations can't be right.
    (`"number":6`, `"number":3`),
    (`"number":6`, `"number":8`),
    (`"number":6`, `"number":0`),
    (`"edition":2`, `"edition":3`),
    (`"edition":2`, `"edition":0`),
    (`"highest":7`, `"highest":9007199254740991`),
    (`"formation_id":3`, `"formation_id":2`),
  )

  expect saved.contains(right)
  expect json.try_decode<Edition>(saved.replace(right, wrong)) is none
}

test "an edition with no changes, or with dancers and no cards, is refused" {
  change = `{"formation_id":2,"picture":["Y"],"beats":4,"rhythm":{}}`
  card = `{"number":1,"edition":1,"start":"A21","routes":[]}`
  rest = each(
    `"opening":["Y"],"cards":[],"changes":[` + change + "]}",
    `"opening":["Y"],"changes":[],"cards":[` + card + "]}",
  )

  expect json.try_decode<Edition>(`{"number":1,"highest":1,` + rest) is none
}

test "a new formation doesn't get the id of one that was handed out and then deleted" {
  var parade = Parade { ..parade_of(["Y", "Y", "Y"]), edition: json.decode<Edition>(saved) }
  parade.remove(1)
  parade.add_after(1)
  expect parade.formations.map(formation => formation.id) == [1, 3, 4]
}

test "the show that a dropout left is read back, unless it's damaged or unsafe" {
  legs = `[{"picture":["","..G",".Y"],"beats":8,"rhythm":{}}]`
  dropout_show = `{"opening":[".Y","G"],"legs":` + legs + `,"routes":[["WWRR"],["FF"]]}`
  text = saved.replace(`"cards":`, `"draft":` + dropout_show + `,"cards":`)
  expect json.decode<Edition>(text).dropout_show?.changes[0].plan.routes[0]
    == route(:gold, [(1, 0), (1, 0), (1, 0), (1, 1), (1, 2)])

  (right, wrong) = each(
    (`["WWRR"]`, `["RR"]`),
    (`["WWRR"]`, `["WWR"]`),
    (`["WWRR"]`, `["WWWWWRR"]`),
    (`["WWRR"]`, "[]"),
    (`["WWRR"],`, ""),
  )

  expect json.try_decode<Edition>(text.replace(right, wrong)) is none
  expect json.try_decode<Edition>(
    text.replace(dropout_show, `{"opening":[],"legs":[],"routes":[]}`)
  ) is none
}
