// An edition is the cards as they were last handed out.
import ./card
import ./edition_file { SavedEdition }
import ./parade { Parade, max_formations }
import ./plan { skipping }
import ./roll { is_same_card }
import ./show { Show }

// The highest number that a dancer or an edition can have. A damaged file's mustn't overflow as
// it's counted on from.
pub const max_number = 1_000_000_000

// A handed-out card's number, and the edition in which it last changed.
pub data Stamp { number: Int, edition: Int }

pub type Edition {
  pub readonly number: Int,
  // The highest dancer's number in this edition or any before it.
  pub readonly highest: Int,
  pub readonly show: Show,
  // The formation that the show opens with, which older saves don't name.
  pub readonly opening_id: Int?,
  // The formation that each change of the show leads into.
  pub readonly formation_ids: List<Int>,
  // One for each dancer of the show. There are none if everyone who had a card has dropped out.
  pub readonly stamps: List<Stamp>,
  // The show as the latest dropout left it, if some of its cards had yet to be handed out.
  pub readonly dropout_show: Show? = none,
}
  claim is_sound(@number, @highest, @show, @formation_ids, @stamps)
  // It can always be saved.
  claim 1 <= @number <= max_number and 1 <= @highest <= max_number
  claim if @dropout_show is some(dropout_show) { has_whole_cards(dropout_show) }

pub fn has_whole_cards(show: Show) -> Bool {
  1 <= show.changes.size < max_formations and show.changes.all(change => change.is_accepted())
}

pub spec fn is_sound(
  number: Int,
  highest: Int,
  show: Show,
  formation_ids: [Int],
  stamps: [Stamp],
) -> Bool {
  has_whole_cards(show)
    and formation_ids.size == show.changes.size
    and formation_ids.all_distinct(id => id)
    and stamps.size == show.cast.size
    and stamps.all_distinct(stamp => stamp.number)
    and every stamp in stamps {
      1 <= stamp.number <= highest and 1 <= stamp.edition <= number
    }
}

pub fn Edition.checked(
  number: Int,
  highest: Int,
  show: Show,
  opening_id: Int?,
  formation_ids: [Int],
  stamps: [Stamp],
) -> Edition? {
  proved require 1 <= number <= max_number and 1 <= highest <= max_number
  claim (result is not none) == is_sound(number, highest, show, formation_ids, stamps)
  claim if result is some(edition) {
    edition.number == number
      and edition.highest == highest
      and edition.show == show
      and edition.opening_id == opening_id
      and edition.formation_ids == formation_ids
      and edition.stamps == stamps
      and edition.dropout_show is none
  }

  if not has_whole_cards(show) { return none }
  if formation_ids.size != show.changes.size or has_repeats(formation_ids) { return none }
  if stamps.size != show.cast.size { return none }
  if has_repeats(stamps.map(stamp => stamp.number)) { return none }
  if not stamps.all(stamp => 1 <= stamp.number <= highest and 1 <= stamp.edition <= number) {
    return none
  }

  Edition { number, highest, show, opening_id, formation_ids, stamps }
}

pub fn Edition.with_dropout_show(take self, take dropout_show: Show) -> Edition {
  require has_whole_cards(dropout_show)

  Edition { ..self, dropout_show }
}

pub fn Edition.has_formation(self, id: Int) -> Bool { @opening_id == id or @formation_ids.has(id) }

// It has this show as the one that a dropout left, or else as the cards for these very formations.
pub spec fn Edition.records(self, show: Show, parade: Parade) -> Bool {
  if @dropout_show is some(dropout_show) { return dropout_show == show }
  @show == show and @formation_ids == parade.formations[1..].map(formation => formation.id)
}

// A retired number is on no card, and is too low to be given as a new one.
pub spec fn Edition.has_retired(self, number: Int) -> Bool {
  number <= @highest and every stamp in @stamps { stamp.number != number }
}

// Each of its cards is in the other edition too, with the same number, mark, start and moves.
pub spec fn Edition.has_only_cards_of(self, other: Edition) -> Bool {
  every dancer, stamp in @stamps {
    any holder, held in other.stamps {
      held == stamp and is_same_card(@show, dancer, other.show, holder)
    }
  }
}

// `highest` stays, so that the number isn't given again.
pub fn Edition.without(self, number: Int) -> Edition {
  claim result.number == @number and result.highest == @highest
  claim every stamp in result.stamps { @stamps.has(stamp) and stamp.number != number }
  claim every stamp in @stamps { stamp.number == number or result.stamps.has(stamp) }
  claim result.has_only_cards_of(self)

  holder = @stamps.find_where(stamp => stamp.number == number) else return self
  var stamps = copy @stamps
  stamps.remove(holder)
  rest = @show.without(holder)
  prove every kept, stamp in stamps {
    stamp == @stamps[skipping(holder, kept)]
      and is_same_card(rest, kept, @show, skipping(holder, kept))
  } by {
    prove every index, change in rest.changes {
      card.moves(change, kept) == card.moves(@show.changes[index], skipping(holder, kept))
    } by {
      card.keeps_its_moves(change, @show.changes[index], holder, kept)
    }
  }

  Edition { ..self, show: rest, stamps }
}

fn has_repeats(values: [Int]) -> Bool {
  claim result == not values.all_distinct(value => value)

  for i, value in values {
    if values[..i].has(value) { return true }
  }

  false
}

pub Edition is StandIn {
  rejection = "must have a safe route for each dancer in each change, and a number of their own"

  fn stand_in(self) -> SavedEdition { edition_file.write(self) }

  fn from_stand_in(take saved: SavedEdition) -> Edition? { edition_file.read(saved) }
}
