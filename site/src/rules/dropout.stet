// Takes a dancer out of the parade, and their card out of its edition.
import ./answers { Answers }
import ./edition { Edition, Stamp }
import ./grid { Cell }
import ./guarantees
import ./numbering
import ./parade { Formation, Parade }
import ./plan { Plan, Route, is_cut_from }
import ./rehearsal
import ./roll
import ./show { Show, is_without }

pub fn is_allowed(parade: Parade, show: Show) -> Bool {
  roll.is_whole(parade, show) and show.cast.size > 1
}

// The show has to be the parade's own.
pub fn without(parade: Parade, show: Show, dancer: Size) -> Parade {
  require is_allowed(parade, show) and dancer < show.cast.size
  claim result.title == parade.title and result.tempo == parade.tempo
  claim result.rhythm == parade.rhythm and result.formations.size == parade.formations.size

  // Each formation loses the one cell that's on the dancer's card, and nothing else changes.
  claim every index, after in result.formations {
    is_erased(after, parade.formations[index], show.place(dancer, index).cell)
  }

  claim (result.edition is none) == (parade.edition is none)
  claim if parade.edition is some(latest) and result.edition is some(after) {
    is_left_by(after, latest, numbering.numbers(show, parade.edition)[dancer])
      and after.records(show.without(dancer), result)
  }

  formations = List.filled_by(parade.formations.size, index => Formation {
    ..parade.formations[index],
    picture: parade.formations[index].picture.erased(show.place(dancer, index).cell),
  })

  edition = parade.edition.map(latest => edition_without(parade, show, dancer, latest))
  Parade { ..parade, formations, edition }
}

spec fn is_erased(after: Formation, before: Formation, gone: Cell) -> Bool {
  after.id == before.id
    and after.name == before.name
    and after.beats == before.beats
    and every cell: Cell {
      after.picture.at(cell) == if cell == gone { none } else { before.picture.at(cell) }
    }
}

// The dancer's number is retired if it was ever handed out, and so are all that were before. Each
// card is still one that somebody holds, with its number and mark, so no reprint is hidden.
spec fn is_left_by(after: Edition, before: Edition, gone: Int) -> Bool {
  after.number == before.number
    and after.highest == before.highest
    and (gone > before.highest or after.has_retired(gone))
    and (every number: Int { not before.has_retired(number) or after.has_retired(number) })
    and after.has_only_cards_of(before)
}

// The show becomes the edition, unless that would pass off a draft as a card that someone holds.
// Then it's kept beside the cards, since planning it again might give the others different steps.
fn edition_without(parade: Parade, show: Show, dancer: Size, latest: Edition) -> Edition {
  require is_allowed(parade, show) and dancer < show.cast.size
  claim is_left_by(result, latest, numbering.numbers(show, parade.edition)[dancer])
  claim result.records(show.without(dancer), parade)

  var numbers = numbering.numbers(show, parade.edition)
  number = numbers.remove(dancer)
  rest = show.without(dancer)
  stamps =
    held_stamps(rest, numbers, latest) else return latest.without(number).with_dropout_show(rest)
  formation_ids = parade.formations[1..].map(formation => formation.id)
  Edition.checked(
    latest.number,
    latest.highest,
    rest,
    parade.formations[0].id,
    formation_ids,
    stamps,
  ) else panic("that isn't an edition")
}

// Returns none if any card is a draft.
fn held_stamps(show: Show, numbers: [Int], latest: Edition) -> List<Stamp>? {
  require numbers.size == show.cast.size
  claim if result is some(stamps) {
    stamps.size == numbers.size and every dancer, stamp in stamps {
      stamp.number == numbers[dancer]
        and roll.mark_for(show, dancer, stamp.number, latest) == :edition(stamp.edition)
    }
  }

  claim if result is none {
    any dancer, number in numbers { roll.mark_for(show, dancer, number, latest) == :draft }
  }

  var stamps = List<Stamp>()
  for dancer, number in numbers {
    :edition(since) = roll.mark_for(show, dancer, number, latest) else return none
    stamps.push(Stamp { number, edition: since })
  }

  stamps
}

// The cell that each formation loses has the dancer's own costume, so the counts still match.
pub proof fn erases_one_costume(parade: Parade, answers: Answers, dancer: Size, index: Size) {
  spec show = rehearsal.playable_show(parade, answers)

  require is_allowed(parade, show) and dancer < show.cast.size and index < parade.formations.size

  claim parade.formations[index].picture.at(show.place(dancer, index).cell)
    == show.cast[dancer].costume
}

// With an edition, every change still fits, and everyone else walks just as they did, whatever the
// planner says later. So that outlasts a reload too.
pub proof fn changes_nobody_else(parade: Parade, answers: Answers, dancer: Size, later: Answers) {
  spec before = rehearsal.playable_show(parade, answers)

  require is_allowed(parade, before) and dancer < before.cast.size and parade.edition is not none

  claim if without(parade, before, dancer) returns smaller {
    keeps_the_others(rehearsal.playable_show(smaller, later), before, dancer)
  }

  if without(parade, before, dancer) returns smaller
      and smaller.edition is some(edition)
      and before.without(dancer) returns rest {
    prove every index, change in rest.changes { guarantees.fits_at(change, smaller, index) } by {
      prove is_without(change, before.changes[index], dancer)
      prove change.plan.from == smaller.formations[index].picture
      prove change.plan.to == smaller.formations[index + 1].picture
    }

    guarantees.dances_what_was_recorded(smaller, edition, rest, later)
    prove every index, change in rest.changes {
      every kept, route in change.plan.routes {
        is_anothers(route, before.changes[index].plan, dancer)
      }
    }
  }
}

spec fn keeps_the_others(after: Show, before: Show, gone: Size) -> Bool {
  after.changes.size == before.changes.size and every index, change in after.changes {
    change.is_accepted()
      and change.allowed == before.changes[index].allowed
      and change.rhythm == before.changes[index].rhythm
      and every route in change.plan.routes { is_anothers(route, before.changes[index].plan, gone) }
  }
}

spec fn is_anothers(route: Route, before: Plan, gone: Size) -> Bool {
  any other, whole in before.routes { other != gone and is_cut_from(route, whole) }
}
