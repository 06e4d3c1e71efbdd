// Gives each dancer the number that's on their card.
import ./costume { Costume }
import ./edition { Edition }
import ./show { Show }

// One number for each dancer of the cast, which is in order of costume and then from the front
// left.
pub fn numbers(show: Show, latest: Edition?) -> List<Int> {
  edition = latest else return List.filled_by(show.cast.size, dancer => dancer + 1)
  var given = List<Int>(), highest = edition.highest
  for place in show.cast {
    if edition.show.cast.find(place) is some(holder) {
      given.push(edition.stamps[holder].number)
    } else if lowest_leftover(show, edition, place.costume, given) is some(number) {
      given.push(number)
    } else {
      highest += 1
      given.push(highest)
    }
  }

  given
}

// A number is left over if nobody in its costume starts where its card does, and nobody has taken
// it yet.
fn lowest_leftover(show: Show, edition: Edition, costume: Costume, given: [Int]) -> Int? {
  var lowest: Int? = none
  for holder, start in edition.show.cast {
    if start.costume != costume or show.opening.at(start.cell) == costume { continue }
    number = edition.stamps[holder].number
    if not given.has(number) { lowest = min(number, lowest else number) }
  }

  lowest
}

// The edition's numbers that nobody has now, lowest first.
pub fn withdrawn(edition: Edition, given: [Int]) -> List<Int> {
  edition.stamps.map(stamp => stamp.number).filter(number => not given.has(number)).sorted()
}
