// Takes a dancer out of the parade, and their card out of its edition.
import ./edition { Edition, Stamp }
import ./numbering
import ./parade { Formation, Parade }
import ./roll
import ./show { Show }

pub fn is_allowed(parade: Parade, show: Show) -> Bool {
  roll.is_whole(parade, show) and show.cast.size > 1
}

// The show has to be the parade's own.
pub fn without(parade: Parade, show: Show, dancer: Size) -> Parade {
  require is_allowed(parade, show) and dancer < show.cast.size

  formations = List.filled_by(parade.formations.size, index => Formation {
    ..parade.formations[index],
    picture: parade.formations[index].picture.erased(show.place(dancer, index).cell),
  })

  edition = parade.edition.map(latest => edition_without(parade, show, dancer, latest))
  Parade { ..parade, formations, edition }
}

// The show becomes the edition, unless that would pass off a draft as a card that someone holds.
fn edition_without(parade: Parade, show: Show, dancer: Size, latest: Edition) -> Edition {
  require is_allowed(parade, show) and dancer < show.cast.size

  var numbers = numbering.numbers(show, parade.edition)
  number = numbers.remove(dancer)
  rest = show.without(dancer)
  stamps = held_stamps(rest, numbers, latest) else return latest.without(number)
  formation_ids = parade.formations[1..].map(formation => formation.id)
  Edition.checked(latest.number, latest.highest, rest, formation_ids, stamps)
    else panic("that isn't an edition")
}

// Returns none if any card is a draft.
fn held_stamps(show: Show, numbers: [Int], latest: Edition) -> List<Stamp>? {
  require numbers.size == show.cast.size

  var stamps = List<Stamp>()
  for dancer, number in numbers {
    :edition(since) = roll.mark_for(show, dancer, number, latest) else return none
    stamps.push(Stamp { number, edition: since })
  }

  stamps
}
