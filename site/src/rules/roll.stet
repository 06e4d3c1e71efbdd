// The roll lists the show's cards by number, and says which differ from those that people hold.
import ./card
import ./change { Change }
import ./costume { Costume }
import ./edition { Edition, Stamp }
import ./numbering
import ./parade { Parade }
import ./show { Show }

pub type Mark = draft | edition(Int)

pub fn Mark.label(self) -> Text {
  match self {
    :draft => "Draft"
    :edition(number) => "Edition {number}"
  }
}

// `dancer` is an index in the show. A card has no mark until there's an edition.
pub data Entry { key number: Int, dancer: Size, costume: Costume, mark: Mark? }

pub fn entries(parade: Parade, show: Show) -> List<Entry> {
  numbers = numbering.numbers(show, parade.edition)
  is_known = is_whole(parade, show)
  unsorted = List.filled_by(numbers.size, dancer => Entry {
    number: numbers[dancer],
    dancer,
    costume: show.cast[dancer].costume,
    mark: parade.edition.map(edition => {
      if is_known { mark_for(show, dancer, numbers[dancer], edition) } else { Mark.draft }
    }),
  })

  unsorted.sorted_by(entry => entry.number)
}

// Whether the parade has changes, and the show has them all, accepted.
pub fn is_whole(parade: Parade, show: Show) -> Bool {
  0 < card.printable_changes(show) == parade.formations.size - 1
}

fn mark_for(show: Show, dancer: Size, number: Int, edition: Edition) -> Mark {
  require dancer < show.cast.size

  holder = edition.stamps.find_where(stamp => stamp.number == number) else return :draft
  held = edition.show
  if held.cast[holder] != show.cast[dancer] or held.changes.size != show.changes.size {
    return :draft
  }

  for index, change in show.changes {
    if not has_same_beats(change, dancer, held.changes[index], holder) { return :draft }
  }

  :edition(edition.stamps[holder].edition)
}

fn has_same_beats(change: Change, dancer: Size, held: Change, holder: Size) -> Bool {
  require dancer < change.plan.routes.size and holder < held.plan.routes.size

  change.rhythm.pace == held.rhythm.pace and card.moves(change, dancer) == card.moves(held, holder)
}

// The numbers of the cards to reprint and of those to take back, lowest first.
pub data Upkeep { reprints: List<Int>, withdrawn: List<Int> }

// Returns none if there's no edition, or if it's too soon to tell.
pub fn upkeep(parade: Parade, show: Show) -> Upkeep? {
  edition = try parade.edition
  if not is_whole(parade, show) { return none }
  roll = entries(parade, show)
  Upkeep {
    reprints: roll.filter(entry => entry.mark == :draft).map(entry => entry.number),
    withdrawn: numbering.withdrawn(edition, roll.map(entry => entry.number)),
  }
}

pub fn can_hand_out(parade: Parade, show: Show) -> Bool {
  if show.cast.is_empty() or not is_whole(parade, show) { return false }
  due = upkeep(parade, show) else return true
  not due.reprints.is_empty() or not due.withdrawn.is_empty()
}

pub fn next_edition(parade: Parade, show: Show) -> Edition {
  require can_hand_out(parade, show)

  number = (parade.edition?.number else 0) + 1
  numbers = numbering.numbers(show, parade.edition)
  stamps = List.filled_by(numbers.size, dancer => {
    mark = parade.edition.map(edition => mark_for(show, dancer, numbers[dancer], edition))
    Stamp {
      number: numbers[dancer],
      edition: if mark is some(:edition(earlier)) { earlier } else { number },
    }
  })

  highest = max(numbers.max() else 0, parade.edition?.highest else 0)
  formation_ids = parade.formations[1..].map(formation => formation.id)
  Edition.checked(number, highest, show, formation_ids, stamps) else panic("that isn't an edition")
}
