// Edits small, crowded parades at random, and sets what the rules say to reprint beside a plain
// record of the cards that people hold.
import json
import random
import ./card
import ./change { Beats }
import ./costume { Costume }
import ./dropout
import ./grid { Cell }
import ./helpers { dropped, handed_out, parade_of, reprints, show_for, upkeep_for, verdicts_for }
import ./parade { Parade }
import ./picture { Picture, Place }
import ./roll { Upkeep }

// Where a dancer starts, and their signs for each beat of each change.
data Paper { start: Place, beats: List<Text> }

fn papers(parade: Parade) -> Map<Int, Paper> {
  show = show_for(parade)
  Map.of(roll.entries(parade, show), entry => {
    beats = show.changes.flat_map(change => {
      card.moves(change, entry.dancer)
          .chunks(change.rhythm.pace)
          .map(beat => beat.map(move => move.sign).join(""))
        + ["|"]
    })

    (entry.number, Paper { start: show.cast[entry.dancer], beats })
  })
}

type Edit = move | erase | join | beats | pace | add | remove | reorder

// Everyone stays in a corner of five cells by four, where they get in each other's way.
fn any_cell(edit dice: random.Rng) -> Cell { Cell { x: dice.below(5), y: dice.below(4) } }

fn cell_of(picture: Picture, costume: Costume?, edit dice: random.Rng) -> Cell? {
  for _ in 0..100 {
    cell = any_cell(edit dice)
    if picture.at(cell) == costume { return cell }
  }

  none
}

fn apply(edit parade: Parade, kind: Edit, edit dice: random.Rng) {
  at = dice.below(parade.formations.size)
  costume = Costume.all[dice.below(3)]
  match kind {
    :move => parade.formations[at].picture.exchange(any_cell(edit dice), any_cell(edit dice))
    :erase | :join => {
      (before, after): (Costume?, Costume?) = if kind == :join {
        (none, costume)
      } else {
        (costume, none)
      }

      for index in 0..parade.formations.size {
        cell = cell_of(parade.formations[index].picture, before, edit dice) else continue
        parade.formations[index].picture.paint(cell, after)
      }
    }
    :beats => parade.formations[at].beats = 1 + dice.below(12)
    :pace => parade.rhythm.pace = 1 + dice.below(3)
    :add => if parade.formations.size < 5 { parade.add_after(at) }
    :remove => if parade.formations.size > 2 { parade.remove(at) }
    :reorder => parade.formations = parade.formations.reversed()
  }
}

type Edits = List<Edit> where it.size <= 10

// The opening formation keeps four beats, which may be too few once it's been moved further on.
fn seven_dancers(beats: Beats) -> Parade {
  var parade = parade_of(["YYG/GB.Y/.B", "..YG/YB.G/B.Y", ".GY/B..YY/GB"])
  for index in 1..3 { parade.formations[index].beats = beats }
  parade
}

// The list has just the cards that differ from those that people hold.
fn expect_true_list(due: Upkeep, wanted: Map<Int, Paper>, held: Map<Int, Paper>) {
  expect due.reprints == wanted.keys().filter(number => held.get(number) != wanted.get(number))
  expect due.withdrawn == held.keys().filter(number => not wanted.has(number))
}

test "whatever is edited, the listed cards are just those that people don't hold" (
  edits: Edits,
  seed: u16,
) {
  set_time_limit(240s)
  var dice = random.new(seed), parade = seven_dancers(12)
  var held = papers(parade)
  parade = handed_out(parade)
  for kind in edits {
    apply(edit parade, kind, edit dice)

    // An edition never costs a change its acceptance, or makes it ask for more.
    fresh = verdicts_for(Parade { ..parade, edition: none })
    for index, verdict in verdicts_for(parade) {
      if fresh[index] is :accepted(_) { expect verdict is :accepted(_) }
      :late(needed) = verdict else continue
      expect fresh[index] is :late(afresh) and needed <= afresh
      parade.formations[index + 1].beats = needed
      expect verdicts_for(parade)[index] is :accepted(_)
    }

    (show, wanted) = (show_for(parade), papers(parade))
    expect_true_list(roll.upkeep(parade, show) else continue, wanted, held)
    if dice.below(2) == 0 or not roll.can_hand_out(parade, show) { continue }

    // Handing out changes nothing, and nor does a trip through a file.
    held = wanted
    parade = handed_out(parade)
    expect json.decode<Parade>(json.encode(parade)) == parade
    expect papers(parade) == held and reprints(parade) == []
  }
}

test "whoever drops out between edits, the list stays true and their number is never given again" (
  edits: Edits,
  seed: u16,
) {
  set_time_limit(240s)
  var dice = random.new(seed), parade = seven_dancers(12)
  var held = papers(parade), retired = List<Int>()
  parade = handed_out(parade)
  for kind in edits {
    apply(edit parade, kind, edit dice)
    if dice.below(2) == 0 and roll.can_hand_out(parade, show_for(parade)) {
      held = papers(parade)
      parade = handed_out(parade)
    }

    var wanted = papers(parade)
    if dice.below(2) == 0 and dropout.is_allowed(parade, show_for(parade)) {
      number = wanted.keys()[dice.below(wanted.size)]
      parade = dropped(parade, number)
      if held.has(number) { retired.push(number) }
      held.retain((other, _) => other != number)
      wanted.retain((other, _) => other != number)

      // The others keep their cards, though a newcomer may take the number of one who has left.
      expect papers(parade).values() == wanted.values()

      // If they all hold those cards, there's nothing to withdraw.
      if wanted.all((other, paper) => held.get(other) == paper) {
        expect papers(parade) == wanted
        held = wanted
      }

      wanted = papers(parade)
    }

    expect not retired.any(number => wanted.has(number))
    expect_true_list(upkeep_for(parade) else continue, wanted, held)
  }
}

// Sixteen dancers in the corner, in three formations, with no beat to spare.
fn crowded(edit dice: random.Rng) -> Parade {
  var parade = parade_of(List.filled(3, Str("YGBYG/BYGBY/GBYGB/Y")), beats: 1)
  for index in 0..3 {
    for _ in 0..30 {
      parade.formations[index].picture.exchange(any_cell(edit dice), any_cell(edit dice))
    }
  }

  with_enough_beats(parade)
}

fn with_enough_beats(take parade: Parade) -> Parade {
  for index, verdict in verdicts_for(parade) {
    if verdict is :late(needed) { parade.formations[index + 1].beats = needed }
  }

  parade
}

test "in a crowd that has drafts, one dropout after another alters nobody else's card" (seed: u16) {
  set_time_limit(240s)
  var dice = random.new(seed), parade = handed_out(crowded(edit dice))
  for _ in 0..=dice.below(3) { apply(edit parade, :move, edit dice) }
  parade = with_enough_beats(parade)
  var wanted = papers(parade), listed = reprints(parade) else panic("a change isn't accepted")
  while wanted.size > 10 {
    number = wanted.keys()[dice.below(wanted.size)]
    parade = dropped(parade, number)
    wanted.retain((other, _) => other != number)
    listed.retain(other => other != number)
    expect papers(parade) == wanted and reprints(parade) == listed
  }
}

test "a formation that's replaced by its copy costs just the cards that it would have cost itself" (
  edits: Edits,
  seed: u16,
) {
  set_time_limit(240s)
  var dice = random.new(seed), parade = handed_out(seven_dancers(16))
  var replaced = copy parade
  for kind in edits {
    at = dice.below(3)
    replaced.add_after(at)
    replaced.formations[at + 1].beats = parade.formations[at].beats
    replaced.remove(at)

    // The rule goes by position, so the running order is left alone.
    if kind is :add | :remove | :reorder { continue }
    var same_dice = copy dice
    apply(edit parade, kind, edit dice)
    apply(edit replaced, kind, edit same_dice)
    expect papers(replaced) == papers(parade) and verdicts_for(replaced) == verdicts_for(parade)
  }
}
