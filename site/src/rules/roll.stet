// The roll lists the show's cards by number, and says which differ from those that people hold.
import ./card
import ./change { Change, arrives }
import ./costume { Costume }
import ./edition { Edition, Stamp, max_number }
import ./numbering
import ./parade { Parade }
import ./rhythm { Rhythm }
import ./show { Show }

pub type Mark = draft | edition(Int)

pub fn Mark.label(self) -> Text {
  match self {
    :draft => "Draft"
    :edition(number) => "Edition {number}"
  }
}

// `dancer` is an index in the show. A card has no mark until there's an edition.
pub data Entry { key number: Int, dancer: Size, costume: Costume, mark: Mark? }

pub fn entries(parade: Parade, show: Show) -> List<Entry> {
  // Every dancer has one card, and they're in order of number.
  claim result.size == show.cast.size
  claim every dancer in 0..show.cast.size {
    any entry in result { entry.dancer == dancer }
  }

  claim every i in 1..result.size { result[i - 1].number < result[i].number }
  claim every entry in result {
    numbering.numbers(show, parade.edition).get(entry.dancer) == entry.number
  }

  claim every entry in result { is_marked_truly(entry, parade, show) }

  numbers = numbering.numbers(show, parade.edition)
  is_known = is_whole(parade, show)
  unsorted = List.filled_by(numbers.size, dancer => Entry {
    number: numbers[dancer],
    dancer,
    costume: show.cast[dancer].costume,
    mark: parade.edition.map(edition => {
      if is_known { mark_for(show, dancer, numbers[dancer], edition) } else { Mark.draft }
    }),
  })

  unsorted.sorted_by(entry => entry.number)
}

spec fn is_marked_truly(entry: Entry, parade: Parade, show: Show) -> Bool {
  edition = parade.edition else return entry.mark is none
  if not is_whole(parade, show) { return entry.mark == :draft }
  mark = entry.mark else return false
  is_true_mark(mark, show, entry.dancer, entry.number, edition)
}

// A card is a draft just when nobody holds the same one under its number.
spec fn is_true_mark(mark: Mark, show: Show, dancer: Size, number: Int, edition: Edition) -> Bool {
  match mark {
    :draft => every holder, stamp in edition.stamps {
      stamp.number != number or not is_same_card(show, dancer, edition.show, holder)
    }
    :edition(since) => any holder, stamp in edition.stamps {
      stamp.number == number
        and stamp.edition == since
        and is_same_card(show, dancer, edition.show, holder)
    }
  }
}

pub spec fn is_same_card(show: Show, dancer: Size, held: Show, holder: Size) -> Bool {
  dancer < show.cast.size
    and holder < held.cast.size
    and show.cast[dancer] == held.cast[holder]
    and show.changes.size == held.changes.size
    and every index, change in show.changes {
      change.rhythm.pace == held.changes[index].rhythm.pace
        and card.moves(change, dancer) == card.moves(held.changes[index], holder)
    }
}

// Whoever dances a card that needn't be reprinted is where the stage has them, on every count.
pub proof fn held_cards_dance_the_show(
  show: Show,
  dancer: Size,
  held: Show,
  holder: Size,
  index: Size,
) {
  require is_same_card(show, dancer, held, holder) and index < show.changes.size

  spec change = show.changes[index]
  spec as_held = held.changes[index]
  claim change.beats() == as_held.beats() and change.counts() == as_held.counts()
  claim every count in 0..=change.counts() {
    change.spot(dancer, count) == as_held.spot(holder, count)
  }

  claim change.advance() == as_held.advance()
  claim change.plan.routes[dancer].end() == as_held.plan.routes[holder].end()

  if index > 0 {
    held_cards_dance_the_show(show, dancer, held, holder, index - 1)
  }

  prove every count in 0..change.counts() {
    change.rhythm.marches_on(count) == as_held.rhythm.marches_on(count)
  } by {
    prove card.moves(change, dancer)[count] == card.moves(as_held, holder)[count]
  }

  march_alike(change.rhythm, as_held.rhythm, change.counts())
  arrives(change, dancer)
  arrives(as_held, holder)
}

proof fn march_alike(a: Rhythm, b: Rhythm, counts: Size) {
  require counts < 1_000_000
    and every count in 0..counts { a.marches_on(count) == b.marches_on(count) }
  claim a.marched(counts) == b.marched(counts)

  if counts > 0 { march_alike(a, b, counts - 1) }
}

// Whether the parade has changes, and the show has them all, accepted.
pub fn is_whole(parade: Parade, show: Show) -> Bool {
  0 < card.printable_changes(show) == parade.formations.size - 1
}

pub fn mark_for(show: Show, dancer: Size, number: Int, edition: Edition) -> Mark {
  require dancer < show.cast.size
  claim is_true_mark(result, show, dancer, number, edition)

  holder = edition.stamps.find_where(stamp => stamp.number == number) else return :draft
  held = edition.show
  if held.cast[holder] != show.cast[dancer] or held.changes.size != show.changes.size {
    return :draft
  }

  for index, change in show.changes {
    if not has_same_beats(change, dancer, held.changes[index], holder) { return :draft }
  }

  :edition(edition.stamps[holder].edition)
}

fn has_same_beats(change: Change, dancer: Size, held: Change, holder: Size) -> Bool {
  require dancer < change.plan.routes.size and holder < held.plan.routes.size

  change.rhythm.pace == held.rhythm.pace and card.moves(change, dancer) == card.moves(held, holder)
}

// The numbers of the cards to reprint and of those to take back, lowest first.
pub data Upkeep { reprints: List<Int>, withdrawn: List<Int> }

// Returns none if there's no edition, or if it's too soon to tell.
pub fn upkeep(parade: Parade, show: Show) -> Upkeep? {
  claim (result is none) == (parade.edition is none or not is_whole(parade, show))
  claim if result is some(due) {
    every entry in entries(parade, show) {
      due.reprints.has(entry.number) == (entry.mark == :draft)
    }
  }

  // Each card that people hold is withdrawn just if its number isn't in the show.
  claim if result is some(due) and parade.edition is some(edition) {
    every stamp in edition.stamps {
      due.withdrawn.has(stamp.number)
        == every entry in entries(parade, show) { entry.number != stamp.number }
    }
  }

  edition = try parade.edition
  if not is_whole(parade, show) { return none }
  roll = entries(parade, show)
  Upkeep {
    reprints: roll.filter(entry => entry.mark == :draft).map(entry => entry.number),
    withdrawn: numbering.withdrawn(edition, roll.map(entry => entry.number)),
  }
}

pub fn can_hand_out(parade: Parade, show: Show) -> Bool {
  has_numbers_left(parade, show) and has_news(parade, show)
}

// Whether it's only the limit on numbers that stops the cards from being handed out.
pub fn is_out_of_numbers(parade: Parade, show: Show) -> Bool {
  not has_numbers_left(parade, show) and has_news(parade, show)
}

fn has_numbers_left(parade: Parade, show: Show) -> Bool {
  parade.edition?.number != max_number
    and numbering.numbers(show, parade.edition).all(number => number <= max_number)
}

fn has_news(parade: Parade, show: Show) -> Bool {
  if show.cast.is_empty() or not is_whole(parade, show) { return false }
  due = upkeep(parade, show) else return true
  not due.reprints.is_empty() or not due.withdrawn.is_empty()
}

pub fn next_edition(parade: Parade, show: Show) -> Edition {
  require can_hand_out(parade, show)
  claim result.show == show and result.number == (parade.edition?.number else 0) + 1
  claim result.opening_id == parade.formations[0].id
  claim result.formation_ids == parade.formations[1..].map(formation => formation.id)
  claim result.stamps.map(stamp => stamp.number) == numbering.numbers(show, parade.edition)
  claim if parade.edition is some(earlier) { result.highest >= earlier.highest }
  claim if parade.edition is some(earlier) {
    every retired: Int {
      not earlier.has_retired(retired) or result.has_retired(retired)
    }
  }

  number = (parade.edition?.number else 0) + 1
  numbers = numbering.numbers(show, parade.edition)
  stamps = List.filled_by(numbers.size, dancer => {
    mark = parade.edition.map(edition => mark_for(show, dancer, numbers[dancer], edition))
    Stamp {
      number: numbers[dancer],
      edition: if mark is some(:edition(earlier)) { earlier } else { number },
    }
  })

  highest = max(numbers.max() else 0, parade.edition?.highest else 0)
  formation_ids = parade.formations[1..].map(formation => formation.id)
  Edition.checked(number, highest, show, parade.formations[0].id, formation_ids, stamps)
    else panic("that isn't an edition")
}
