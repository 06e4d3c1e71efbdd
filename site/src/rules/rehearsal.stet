// Judges each change of a parade, and joins up as many as can be played.
import ./answers { Answers, Link, Repair }
import ./card
import ./change { Beats, Change, max_beats }
import ./choice {
  Job, choose, dropout_change_at, fallback_for, handed_out_at, is_in_reach, joins, link_at,
  repair_at, room_at, room_in, tighter, untouched_at,
}
import ./costume { Costume }
import ./edition { Edition }
import ./headcount { Mismatch, is_exact_report }
import ./parade { Parade }
import ./plan { Plan }
import ./rhythm { Rhythm, Steps, max_steps }
import ./roll
import ./show { Show }

pub type Verdict =
  | accepted(needed: Int)
  | late(needed: Beats)
  | mismatched(List<Mismatch>)
  | planning
  | stuck

// The beats that a verdict asks for, which it does only if there's a plan.
spec fn Verdict.needed(self) -> Int? {
  match self {
    :accepted(needed) => needed
    :late(needed) => needed
    else => none
  }
}

spec fn counts_match(link: Link) -> Bool {
  every costume: Costume { link.from.count(costume) == link.to.count(costume) }
}

// The links whose plans are worth keeping.
pub fn matching_links(parade: Parade) -> List<Link> {
  // That's every change that could be planned, and none whose counts differ.
  claim every index in 0..parade.formations.size - 1 {
    if counts_match(link_at(parade, index)) { result.has(link_at(parade, index)) }
  }

  claim every link in result { counts_match(link) }

  links = List.filled_by(parade.formations.size - 1, index => link_at(parade, index))
  prove every link in links {
    headcount.mismatches(link.from, link.to).is_empty() == counts_match(link)
  }

  links.filter(link => headcount.mismatches(link.from, link.to).is_empty())
}

// The repairs whose answers are worth keeping, which the planner would be given if it had none.
pub fn repairs(parade: Parade) -> List<Repair> {
  choices = List.filled_by(parade.formations.size - 1, index => choose(parade, index, Answers()))
  choices.filter_map(chosen => if chosen is :wait_for(:mend(repair)) { repair } else { none })
}

// What the planner has to do for the first change that's waiting for it.
pub fn next_job(parade: Parade, answers: Answers) -> Job? {
  // The planner works until no change is waiting for it.
  claim (result is none) == every index in 0..parade.formations.size - 1 {
    judge(parade, index, answers) is not :planning
  }

  // It's given nothing that it has answered already, and nothing whose counts differ.
  claim if result is some(:plan(link)) { counts_match(link) and answers.to_link(link) is :pending }
  claim if result is some(:mend(repair)) {
    counts_match(repair.link) and answers.to_repair(repair) is :pending
  }

  for index in 0..parade.formations.size - 1 {
    link = link_at(parade, index)
    if not headcount.mismatches(link.from, link.to).is_empty() { continue }
    if choose(parade, index, answers) is :wait_for(job) { return job }
  }

  none
}

pub fn verdicts(parade: Parade, answers: Answers) -> List<Verdict> {
  claim result.size == parade.formations.size - 1
  claim every index, verdict in result { verdict == judge(parade, index, answers) }

  List.filled_by(parade.formations.size - 1, index => judge(parade, index, answers))
}

pub fn judge(parade: Parade, index: Size, answers: Answers) -> Verdict {
  require index + 1 < parade.formations.size
  spec before = parade.formations[index]
  spec after = parade.formations[index + 1]
  spec chosen = choose(parade, index, answers)
  claim never panics
  claim (result is :mismatched(_)) == any costume: Costume {
    before.picture.count(costume) != after.picture.count(costume)
  }

  claim if result is :mismatched(found) { is_exact_report(found, before.picture, after.picture) }

  // It says "no route found" only if the planner gave up, and "planning" only until it answers.
  claim if result is :stuck { chosen is :no_plan }
  claim if result is :planning { chosen is :wait_for(_) }

  // Any change that has a plan asks for just enough beats for it, and is accepted if it has those.
  claim (result.needed() is not none) == (chosen is :dance(_))
  claim if chosen is :dance(plan) { result.needed() == parade.rhythm.beats_for(plan.steps) }
  claim if result is :accepted(needed) { needed <= after.beats }
  claim if result is :late(needed) { after.beats < needed }

  link = link_at(parade, index)
  mismatches = headcount.mismatches(link.from, link.to)
  if not mismatches.is_empty() { return :mismatched(mismatches) }
  plan = match choose(parade, index, answers) {
    :dance(found) => found
    :wait_for(_) => return :planning
    :no_plan => return :stuck
  }

  change = Change { plan, rhythm: parade.rhythm, allowed: parade.formations[index + 1].beats }
  if change.is_accepted() { :accepted(change.needed()) } else { :late(change.needed()) }
}

// Whether this is the parade's change at that index, as the planner planned it.
spec fn is_change_at(change: Change, parade: Parade, index: Size, answers: Answers) -> Bool {
  index + 1 < parade.formations.size
    and change.plan.from == parade.formations[index].picture
    and change.plan.to == parade.formations[index + 1].picture
    and change.allowed == parade.formations[index + 1].beats
    and change.rhythm == parade.rhythm
    and choose(parade, index, answers) is :dance(plan)
    and change.plan.steps == plan.steps
    and every route in change.plan.routes { plan.routes.has(route) }
}

pub fn playable_show(parade: Parade, answers: Answers) -> Show {
  claim never panics
  claim terminates
  claim result.opening == parade.formations[0].picture
  claim result.changes.size < parade.formations.size
  claim every index, change in result.changes { is_change_at(change, parade, index, answers) }

  // It stops early only at a change that has no plan.
  claim if result.changes.size + 1 < parade.formations.size {
    choose(parade, result.changes.size, answers) is not :dance(_)
  }

  var show = Show(parade.formations[0].picture)
  for index in 0..parade.formations.size - 1 {
    // Each plan starts from the picture that the show has reached.
    invariant show.changes.size == index and show.closing() == parade.formations[index].picture

    :dance(plan) = choose(parade, index, answers) else break
    show.extend(plan, parade.rhythm, parade.formations[index + 1].beats)
  }

  show
}

// The timeline agrees with the stage and the cards. A change is played just if it and all before it
// have plans, and printed just if they're all accepted.
pub proof fn verdicts_agree_with_the_show(parade: Parade, answers: Answers, index: Size) {
  require index + 1 < parade.formations.size

  spec said = verdicts(parade, answers)
  spec show = playable_show(parade, answers)
  claim (index < show.changes.size) == every k in 0..=index { said[k] is :accepted(_) | :late(_) }
  claim (index < card.printable_changes(show)) == every k in 0..=index { said[k] is :accepted(_) }

  // It's played in the beats that it was given, or if it's late, in those that it asks for.
  claim if show.changes.get(index) is some(change) {
    match said[index] {
      :accepted(needed) => change.is_accepted()
        and change.needed() == needed
        and change.beats() == parade.formations[index + 1].beats
      :late(needed) => not change.is_accepted() and change.beats() == needed
      else => false
    }
  }

  prove every k, change in show.changes { (said[k] is :accepted(_)) == change.is_accepted() }
}

// A change that's given the beats that it asks for is accepted, whatever else has been edited. With
// an edition it may be planned again first, and fewer beats may do.
pub proof fn is_accepted_once_given(parade: Parade, edited: Parade, index: Size, answers: Answers) {
  require index + 1 < parade.formations.size and index + 1 < edited.formations.size
  require edited.rhythm == parade.rhythm and edited.edition == parade.edition
  require edited.formations[index].picture == parade.formations[index].picture
  require edited.formations[index + 1].picture == parade.formations[index + 1].picture

  claim if judge(parade, index, answers) is :late(needed)
      and edited.edition_change_at(index) == parade.edition_change_at(index)
      and edited.formations[index + 1].beats >= needed {
    judge(edited, index, answers) is :accepted(_) | :planning
  }

  claim if parade.edition is none and judge(parade, index, answers) is :late(needed) {
    (judge(edited, index, answers) == :accepted(needed))
      == (edited.formations[index + 1].beats >= needed)
  }

  prove link_at(edited, index) == link_at(parade, index)

  if edited.edition_change_at(index) == parade.edition_change_at(index) {
    prove handed_out_at(edited, index) == handed_out_at(parade, index)
    prove untouched_at(edited, index) == untouched_at(parade, index)
    prove dropout_change_at(edited, index) == dropout_change_at(parade, index)
    if judge(parade, index, answers) is :late(needed)
        and edited.formations[index + 1].beats >= needed {
      prove choose(parade, index, answers) is :dance(late)
        and room_at(parade, index) < late.steps <= room_at(edited, index)
      prove choose(edited, index, answers) is not :no_plan
      prove if choose(edited, index, answers) is :dance(plan) {
        plan.steps <= room_at(edited, index)
      }
    }
  }
}

// More beats never undo an acceptance, whatever the planner finds or misses with each number of
// them. The change may be planned again first.
pub proof fn stays_accepted_with_more_beats(
  parade: Parade,
  edited: Parade,
  index: Size,
  answers: Answers,
) {
  require index + 1 < parade.formations.size and edited.formations.size == parade.formations.size
  require edited.rhythm == parade.rhythm and edited.edition == parade.edition
  require every at, formation in edited.formations {
    formation.id == parade.formations[at].id and formation.picture == parade.formations[at].picture
  }

  require edited.formations[index + 1].beats >= parade.formations[index + 1].beats

  claim if judge(parade, index, answers) is :accepted(_) {
    judge(edited, index, answers) is :accepted(_) | :planning
  }

  prove link_at(edited, index) == link_at(parade, index)
  prove edited.edition_change_at(index) == parade.edition_change_at(index)
  prove handed_out_at(edited, index) == handed_out_at(parade, index)
  prove untouched_at(edited, index) == untouched_at(parade, index)
  prove dropout_change_at(edited, index) == dropout_change_at(parade, index)
  prove room_at(parade, index) <= room_at(edited, index)

  if choose(parade, index, answers) is :dance(plan) and plan.steps <= room_at(parade, index) {
    if repair_at(edited, index) is some(repair)
        and fallback_for(repair, edited.rhythm, edited.formations[index + 1].beats, answers)
          is none {
      prove every beats in 1..=parade.formations[index + 1].beats {
        beats == edited.formations[index + 1].beats
          or answers.to_repair(tighter(repair, parade.rhythm, beats)) is not :found(_)
      } by {
        if answers.to_repair(tighter(repair, parade.rhythm, beats)) is :found(found) {
          plans_are_in_reach(found, room_in(parade.rhythm, beats))
        }
      }
    }

    prove choose(edited, index, answers) is not :no_plan
    prove if choose(edited, index, answers) is :dance(other) {
      other.steps <= room_at(edited, index)
    }
  }
}

proof fn plans_are_in_reach(plan: Plan, steps: Steps) {
  require plan.steps <= steps
  claim is_in_reach(Link { from: plan.from, to: plan.to }, steps)

  prove every route in plan.routes { route.start().cell.distance(route.end().cell) <= steps }

  prove every start in plan.from.places() {
    any goal in plan.to.places() {
      goal.costume == start.costume and start.cell.distance(goal.cell) <= steps
    }
  } by {
    prove any route in plan.routes { route.start() == start }
  }
}

// An edition never costs a change its acceptance, or makes it ask for more beats.
pub proof fn is_no_worse_for_an_edition(
  parade: Parade,
  plain: Parade,
  index: Size,
  answers: Answers,
) {
  require index + 1 < parade.formations.size
  require plain.edition is none
  require plain.formations == parade.formations and plain.rhythm == parade.rhythm

  spec verdict = judge(parade, index, answers)
  claim if judge(plain, index, answers) is :accepted(_) { verdict is :accepted(_) | :planning }
  claim if judge(plain, index, answers) is :late(afresh) {
    verdict is :accepted(_) | :planning or (verdict is :late(needed) and needed <= afresh)
  }
}

// A handed-out change whose pictures are untouched, and which still fits, is danced to the very
// same routes, whatever the planner says, unless a dropout has left it others.
pub proof fn keeps_what_was_handed_out(
  parade: Parade,
  edition: Edition,
  index: Size,
  at: Size,
  answers: Answers,
) {
  require index + 1 < parade.formations.size and parade.edition == edition
  require edition.formation_ids.get(at) == parade.formations[index + 1].id
    or parade.edition_change_at(index) == at

  spec plan = edition.show.changes[at].plan
  claim if plan.from == parade.formations[index].picture
      and plan.to == parade.formations[index + 1].picture
      and parade.rhythm.beats_for(plan.steps) <= parade.formations[index + 1].beats {
    choose(parade, index, answers) == :dance(plan)
      or (dropout_change_at(parade, index) is some(change)
        and change.allowed == parade.formations[index + 1].beats
        and change.rhythm == parade.rhythm)
  }
}

// Handing out changes nobody's steps, and from then on they don't rely on the planner's answers.
pub proof fn handing_out_changes_no_route(
  parade: Parade,
  answers: Answers,
  after: Parade,
  later: Answers,
  index: Size,
) {
  spec show = playable_show(parade, answers)

  require roll.can_hand_out(parade, show) and index < show.changes.size
  require after.edition == roll.next_edition(parade, show)
  require after.formations == parade.formations and after.rhythm == parade.rhythm

  claim choose(after, index, later) == :dance(show.changes[index].plan)

  prove dropout_change_at(after, index) is none
  prove fits_at(show.changes[index], after, index)
  keeps_what_was_handed_out(after, roll.next_edition(parade, show), index, index, later)
}

// Whether the change joins the parade's two pictures at that index, within its beats and rhythm.
pub spec fn fits_at(change: Change, parade: Parade, index: Size) -> Bool {
  index + 1 < parade.formations.size
    and joins(change.plan, parade, index)
    and change.allowed == parade.formations[index + 1].beats
    and change.rhythm == parade.rhythm
    and change.is_accepted()
}

// A show that the edition records is the one that's danced, whatever the planner says.
pub proof fn dances_what_was_recorded(
  parade: Parade,
  edition: Edition,
  show: Show,
  answers: Answers,
) {
  require parade.edition == edition and edition.records(show, parade)
  require show.changes.size + 1 == parade.formations.size
  require every index, change in show.changes { fits_at(change, parade, index) }

  spec danced = playable_show(parade, answers)
  claim roll.is_whole(parade, danced)
  claim every index, change in danced.changes {
    every route in change.plan.routes { show.changes[index].plan.routes.has(route) }
  }

  prove every index, change in show.changes {
    choose(parade, index, answers) == :dance(change.plan)
  } by {
    if edition.dropout_show is none {
      keeps_what_was_handed_out(parade, edition, index, index, answers)
    }
  }

  prove danced.changes.size == show.changes.size
  prove every change in danced.changes { change.is_accepted() }
}
