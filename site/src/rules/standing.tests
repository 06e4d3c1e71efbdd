import json
import random
import ./answers { Answers }
import ./card
import ./costume { Costume }
import ./dropout
import ./edition { Edition }
import ./grid { Cell }
import ./helpers {
  drawn, dropped, handed_out, parade_of, parade_through, placed, reprints, show_for, upkeep_for,
  verdicts_for,
}
import ./parade { Parade }
import ./picture { Picture, Place }
import ./rehearsal
import ./roll

test "a handed-out parade needs no planner" {
  parade = handed_out(parade_of([".Y/G", "/..G/.Y", "..G//Y"]))
  expect rehearsal.next_job(parade, Answers()) is none
  expect rehearsal.playable_show(parade, Answers()) == parade.edition?.show
}

// Gold waits for green to cross, which it wouldn't if it were planned without green.
fn gold_summaries(parade: Parade) -> List<Text> {
  show_for(parade).changes.map(change => card.summary(card.moves(change, 0)))
}

test "a route stands in the change into its own formation, wherever that has gone" {
  var parade = Parade {
    ..parade_of([".Y", "//.Y"]),
    edition: handed_out(parade_of([".Y/G", "/..G/.Y"])).edition,
  }

  parade.add_after(0)
  expect gold_summaries(parade) == ["Keep your place", "wait 1, 2 right"]
  parade.remove(2)
  parade.add_after(1)
  parade.formations[2].picture = drawn("//.Y")
  expect gold_summaries(parade) == ["Keep your place", "2 right"]
}

test "a late change asks for no more than its cards take, though the planner's plan is longer" {
  var parade = parade_through([placed("A21 D20", green: "B20"), placed("B20 C21", green: "D20")], 1)
  expect verdicts_for(parade) == [:late(6)]
  parade.edition = json.decode<Edition>("""
    \{"number":1,"highest":3,"opening":["Y",".G","",".Y"],
    "changes":[\{"formation_id":2,"picture":["",".Y","Y",".G"],"beats":3,"rhythm":\{}}],"cards":[
    \{"number":1,"edition":1,"start":"A21","routes":["FR"]},
    \{"number":2,"edition":1,"start":"D20","routes":["BL"]},
    \{"number":3,"edition":1,"start":"B20","routes":["RR"]}]}
    """)

  expect verdicts_for(parade) == [:late(3)]
  parade.formations[1].beats = 3
  expect verdicts_for(parade) == [:accepted(3)] and reprints(parade) == []
}

// Three walls of green make gold walk the length of the section four times.
test "a dancer goes round standing routes, however long that takes within the beats" {
  set_time_limit(120s)
  walls = "/{"G".repeat(20)}//.{"G".repeat(20)}//{"G".repeat(20)}"
  var parade = parade_of(["Y{walls}", "Y{walls}"])
  parade.formations[1].beats = 128
  parade = handed_out(parade)
  parade.formations[1].picture = drawn("{walls}/Y")
  expect verdicts_for(parade) == [:accepted(115)] and reprints(parade) == [1]
  parade = handed_out(parade)
  expect json.decode<Parade>(json.encode(parade)) == parade

  // At this march, no number of beats would hold that walk.
  parade.rhythm.march_gap = 2
  expect verdicts_for(parade) is [:accepted(_)]
  parade.formations[1].beats = 1
  expect verdicts_for(parade) == verdicts_for(Parade { ..parade, edition: none })
}

// Where a dancer starts, and their signs for each beat of each change.
data Paper { start: Place, beats: List<Text> }

fn papers(parade: Parade) -> Map<Int, Paper> {
  show = show_for(parade)
  Map.of(roll.entries(parade, show), entry => {
    beats = show.changes.flat_map(change => {
      card.moves(change, entry.dancer)
          .chunks(change.rhythm.pace)
          .map(beat => beat.map(move => move.sign).join(""))
        + ["|"]
    })

    (entry.number, Paper { start: show.cast[entry.dancer], beats })
  })
}

type Edit = move | drop_out | join | beats | pace | add | remove | reorder

// Everyone stays in a corner of five cells by four, where they get in each other's way.
fn any_cell(edit dice: random.Rng) -> Cell { Cell { x: dice.below(5), y: dice.below(4) } }

fn cell_of(picture: Picture, costume: Costume?, edit dice: random.Rng) -> Cell? {
  for _ in 0..100 {
    cell = any_cell(edit dice)
    if picture.at(cell) == costume { return cell }
  }

  none
}

fn apply(edit parade: Parade, kind: Edit, edit dice: random.Rng) {
  at = dice.below(parade.formations.size)
  costume = Costume.all[dice.below(3)]
  match kind {
    :move => parade.formations[at].picture.exchange(any_cell(edit dice), any_cell(edit dice))
    :drop_out | :join => {
      (before, after): (Costume?, Costume?) = if kind == :join {
        (none, costume)
      } else {
        (costume, none)
      }

      for index in 0..parade.formations.size {
        cell = cell_of(parade.formations[index].picture, before, edit dice) else continue
        parade.formations[index].picture.paint(cell, after)
      }
    }
    :beats => parade.formations[at].beats = 1 + dice.below(12)
    :pace => parade.rhythm.pace = 1 + dice.below(3)
    :add => if parade.formations.size < 5 { parade.add_after(at) }
    :remove => if parade.formations.size > 2 { parade.remove(at) }
    :reorder => parade.formations = parade.formations.reversed()
  }
}

type Edits = List<Edit> where it.size <= 10

test "whatever is edited, the listed cards are just those that people don't hold" (
  edits: Edits,
  seed: u16,
) {
  set_time_limit(240s)
  var dice = random.new(seed), parade = parade_of(["YYG/GB.Y/.B", "..YG/YB.G/B.Y", ".GY/B..YY/GB"])
  for index in 1..3 { parade.formations[index].beats = 12 }
  var held = papers(parade)
  parade = handed_out(parade)
  for kind in edits {
    apply(edit parade, kind, edit dice)

    // An edition never costs a change its acceptance, or makes it ask for more.
    fresh = verdicts_for(Parade { ..parade, edition: none })
    for index, verdict in verdicts_for(parade) {
      if fresh[index] is :accepted(_) { expect verdict is :accepted(_) }
      :late(needed) = verdict else continue
      expect fresh[index] is :late(afresh) and needed <= afresh
      parade.formations[index + 1].beats = needed
      expect verdicts_for(parade)[index] is :accepted(_)
    }

    (show, wanted) = (show_for(parade), papers(parade))
    due = roll.upkeep(parade, show) else continue
    expect due.reprints == wanted.keys().filter(number => held.get(number) != wanted.get(number))
    expect due.withdrawn == held.keys().filter(number => not wanted.has(number))
    if dice.below(2) == 0 or not roll.can_hand_out(parade, show) { continue }

    // Handing out changes nothing, and nor does a trip through a file.
    held = wanted
    parade = handed_out(parade)
    expect json.decode<Parade>(json.encode(parade)) == parade
    expect papers(parade) == held and reprints(parade) == []
  }
}

test "whoever drops out between edits, the list stays true and their number is never given again" (
  edits: Edits,
  seed: u16,
) {
  set_time_limit(240s)
  var dice = random.new(seed), parade = parade_of(["YYG/GB.Y/.B", "..YG/YB.G/B.Y", ".GY/B..YY/GB"])
  for index in 1..3 { parade.formations[index].beats = 12 }
  var held = papers(parade), retired = List<Int>()
  parade = handed_out(parade)
  for kind in edits {
    apply(edit parade, kind, edit dice)
    if dice.below(2) == 0 and roll.can_hand_out(parade, show_for(parade)) {
      held = papers(parade)
      parade = handed_out(parade)
    }

    var wanted = papers(parade)
    if dice.below(2) == 0 and dropout.is_allowed(parade, show_for(parade)) {
      number = wanted.keys()[dice.below(wanted.size)]
      parade = dropped(parade, number)
      if held.has(number) { retired.push(number) }
      held.retain((other, _) => other != number)
      wanted.retain((other, _) => other != number)

      // The others keep their cards, though a newcomer may take the number of one who has left.
      expect papers(parade).values() == wanted.values()

      // If they all hold those cards, there's nothing to withdraw.
      if wanted.all((other, paper) => held.get(other) == paper) {
        expect papers(parade) == wanted
        held = wanted
      }

      wanted = papers(parade)
    }

    expect not retired.any(number => wanted.has(number))
    due = upkeep_for(parade) else continue
    expect due.reprints == wanted.keys().filter(number => held.get(number) != wanted.get(number))
    expect due.withdrawn == held.keys().filter(number => not wanted.has(number))
  }
}

// Sixteen dancers in the corner, in three formations, with no beat to spare.
fn crowded(edit dice: random.Rng) -> Parade {
  var parade = parade_of(List.filled(3, Str("YGBYG/BYGBY/GBYGB/Y")))
  for index in 0..3 {
    for _ in 0..30 {
      parade.formations[index].picture.exchange(any_cell(edit dice), any_cell(edit dice))
    }

    parade.formations[index].beats = 1
  }

  with_enough_beats(parade)
}

fn with_enough_beats(take parade: Parade) -> Parade {
  for index, verdict in verdicts_for(parade) {
    if verdict is :late(needed) { parade.formations[index + 1].beats = needed }
  }

  parade
}

test "in a crowd that has drafts, one dropout after another alters nobody else's card" (seed: u16) {
  set_time_limit(240s)
  var dice = random.new(seed), parade = handed_out(crowded(edit dice))
  for _ in 0..=dice.below(3) { apply(edit parade, :move, edit dice) }
  parade = with_enough_beats(parade)
  var wanted = papers(parade), listed = reprints(parade) else panic("a change isn't accepted")
  while wanted.size > 10 {
    number = wanted.keys()[dice.below(wanted.size)]
    parade = dropped(parade, number)
    wanted.retain((other, _) => other != number)
    listed.retain(other => other != number)
    expect papers(parade) == wanted and reprints(parade) == listed
  }
}

test "a formation that's replaced by its copy costs just the cards that it would have cost itself" (
  edits: Edits,
  seed: u16,
) {
  set_time_limit(240s)
  var dice = random.new(seed), parade = parade_of(["YYG/GB.Y/.B", "..YG/YB.G/B.Y", ".GY/B..YY/GB"])
  for index in 0..3 { parade.formations[index].beats = 16 }
  parade = handed_out(parade)
  var replaced = copy parade
  for kind in edits {
    at = dice.below(3)
    replaced.add_after(at)
    replaced.formations[at + 1].beats = parade.formations[at].beats
    replaced.remove(at)

    // The rule goes by position, so the running order is left alone.
    if kind is :add | :remove | :reorder { continue }
    var same_dice = copy dice
    apply(edit parade, kind, edit dice)
    apply(edit replaced, kind, edit same_dice)
    expect papers(replaced) == papers(parade) and verdicts_for(replaced) == verdicts_for(parade)
  }
}
