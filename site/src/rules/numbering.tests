import ./edition { Stamp }
import ./helpers { placed }
import ./picture { Picture, Place }
import ./rhythm { Rhythm }
import ../planner/helpers as planner_helpers { planned }
import ./grid

// An edition in which everyone stands still, and has these numbers in the cast's order.
fn edition_of(opening: Picture, given: [Int], highest: Int) -> Edition {
  var show = Show(opening)
  show.extend(planned(opening, opening), Rhythm {}, 4)
  stamps = given.map(number => Stamp { number, edition: 1 })
  Edition.checked(1, highest, show, 1, [2], stamps) else panic("that isn't an edition")
}

fn labelled(opening: Picture, latest: Edition?) -> Text {
  show = Show(opening)
  given = numbers(show, latest)
  List.filled_by(given.size, i => "{show.cast[i].cell.label()}={given[i]}").join(" ")
}

test "with no edition, dancers are numbered in the cast's order" {
  expect labelled(placed("C5 A5 B1", green: "A1"), none) == "B1=1 A5=2 C5=3 A1=4"
}

test "those who have moved take their costume's leftover numbers, lowest first" {
  edition = edition_of(placed("A5 C5 E5", green: "G5"), [7, 2, 4, 1], 9)
  expect labelled(placed("C5 M1 A9", green: "A5"), edition) == "M1=4 C5=2 A9=7 A5=1"
}

test "a costume's leftover number is withdrawn, and not given to another costume" {
  edition = edition_of(placed("A5 C5 E5", green: "G5"), [7, 2, 4, 1], 9)
  opening = placed("C5", green: "A5 G5 A9", blue: "A1")
  expect labelled(opening, edition) == "C5=2 A5=10 G5=1 A9=11 A1=12"
  expect withdrawn(edition, numbers(Show(opening), edition)) == [4, 7]
}

// Folds the places into one corner, so that two pictures often share some.
fn cornered(places: [Place]) -> Picture {
  var picture = placed("A1")
  for place in places {
    cell = grid.nearest_cell(place.cell.x % 3, place.cell.y % 3)
    picture.paint(cell, Costume.all[Int(place.costume) % 3])
  }

  picture
}

test "the numbers agree with a plain reading of the rule" (
  before: List<Place>,
  after: List<Place>,
) {
  (old_cast, show) = (Show(cornered(before)).cast, Show(cornered(after)))
  old_numbers = List.filled_by(old_cast.size, i => i * 7 % 11 + 1)
  edition = edition_of(cornered(before), old_numbers, 20)

  var expected = Map<Place, Int>(), gone = List<Int>(), next = 21
  for costume in Costume.all {
    var leftover = List<Int>()
    for i, place in old_cast {
      if place.costume != costume { continue }
      if show.cast.has(place) {
        expected[place] = old_numbers[i]
      } else {
        leftover.push(old_numbers[i])
      }
    }

    leftover.sort()
    others = show.cast.filter(place => place.costume == costume and not old_cast.has(place))
    for place in others.sorted_by(place => (grid.rank_number(place.cell.x), place.cell.y)) {
      if leftover.is_empty() {
        expected[place] = next
        next += 1
      } else {
        expected[place] = leftover.remove(0)
      }
    }

    gone.extend(leftover)
  }

  given = numbers(show, edition)
  expect given == show.cast.filter_map(place => expected.get(place))
  expect withdrawn(edition, given) == gone.sorted()
}
