// Gives each dancer the number that's on their card.
import ./costume { Costume }
import ./edition { Edition }
import ./picture { Place }
import ./show { Show }

// One number for each dancer of the cast, which is in order of costume and then from the front
// left.
pub fn numbers(show: Show, latest: Edition?) -> List<Int> {
  claim result.size == show.cast.size and result.all_distinct(number => number)
  claim every dancer, number in result {
    if latest is some(edition) {
      may_have(show.cast[dancer], number, edition)
    } else {
      number == dancer + 1
    }
  }

  claim if latest is some(edition) {
    every number in result { not edition.has_retired(number) }
  }

  edition = latest else return List.filled_by(show.cast.size, dancer => dancer + 1)
  var given = List<Int>(), highest = edition.highest
  for dancer, place in show.cast {
    invariant given.size == dancer
      and given.all_distinct(number => number)
      and highest >= edition.highest
    invariant every earlier, number in given {
      number <= highest and may_have(show.cast[earlier], number, edition)
    }

    // Nobody has taken the number of a dancer who is still to come.
    invariant every holder, start in edition.show.cast {
      not show.cast[dancer..].has(start) or not given.has(edition.stamps[holder].number)
    }

    if edition.show.cast.find(place) is some(holder) {
      given.push(edition.stamps[holder].number)
    } else if lowest_leftover(show, edition, place.costume, given) is some(number) {
      given.push(number)
    } else {
      highest += 1
      given.push(highest)
    }
  }

  given
}

// Whoever starts where a card does keeps its number, and no number changes costume. Any other is
// above all that were ever handed out.
spec fn may_have(place: Place, number: Int, edition: Edition) -> Bool {
  (every holder, start in edition.show.cast {
    start != place or edition.stamps[holder].number == number
  })
    and (number > edition.highest or any holder, stamp in edition.stamps {
      stamp.number == number and edition.show.cast[holder].costume == place.costume
    })
}

// A number is left over if nobody in its costume starts where its card does, and nobody has taken
// it yet.
fn lowest_leftover(show: Show, edition: Edition, costume: Costume, given: [Int]) -> Int? {
  claim if result is some(number) {
    not given.has(number) and any holder, start in edition.show.cast {
      edition.stamps[holder].number == number
        and start.costume == costume
        and show.opening.at(start.cell) != costume
    }
  }

  var lowest: Int? = none
  for holder, start in edition.show.cast {
    if start.costume != costume or show.opening.at(start.cell) == costume { continue }
    number = edition.stamps[holder].number
    if not given.has(number) { lowest = min(number, lowest else number) }
  }

  lowest
}

// The edition's numbers that nobody has now, lowest first.
pub fn withdrawn(edition: Edition, given: [Int]) -> List<Int> {
  claim every stamp in edition.stamps { result.has(stamp.number) == not given.has(stamp.number) }

  edition.stamps.map(stamp => stamp.number).filter(number => not given.has(number)).sorted()
}
