// Judges each change of a parade, and joins up as many as can be played.
import ./answers { Answer, Answers, Link, Repair }
import ./card
import ./change { Beats, Change, max_beats }
import ./costume { Costume }
import ./edition { Edition }
import ./headcount { Mismatch, is_exact_report }
import ./parade { Parade }
import ./plan { Plan }
import ./rhythm { Rhythm, Steps, max_steps }
import ./roll
import ./show { Show }
import ./standing

pub type Verdict =
  | accepted(needed: Int)
  | late(needed: Beats)
  | mismatched(List<Mismatch>)
  | planning
  | stuck

// The beats that a verdict asks for, which it does only if there's a plan.
spec fn Verdict.needed(self) -> Int? {
  match self {
    :accepted(needed) => needed
    :late(needed) => needed
    else => none
  }
}

// Change 0 leads from the first formation to the second.
fn link_at(parade: Parade, index: Size) -> Link {
  require index + 1 < parade.formations.size
  claim result.from == parade.formations[index].picture
  claim result.to == parade.formations[index + 1].picture

  Link { from: parade.formations[index].picture, to: parade.formations[index + 1].picture }
}

spec fn counts_match(link: Link) -> Bool {
  every costume: Costume { link.from.count(costume) == link.to.count(costume) }
}

// The links whose plans are worth keeping.
pub fn matching_links(parade: Parade) -> List<Link> {
  // That's every change that could be planned, and none whose counts differ.
  claim every index in 0..parade.formations.size - 1 {
    if counts_match(link_at(parade, index)) { result.has(link_at(parade, index)) }
  }

  claim every link in result { counts_match(link) }

  links = List.filled_by(parade.formations.size - 1, index => link_at(parade, index))
  prove every link in links {
    headcount.mismatches(link.from, link.to).is_empty() == counts_match(link)
  }

  links.filter(link => headcount.mismatches(link.from, link.to).is_empty())
}

// How many steps these beats have room for.
fn room_in(rhythm: Rhythm, beats: Beats) -> Steps {
  claim every steps: Steps { (steps <= result) == (rhythm.beats_for(steps) <= beats) }

  rhythm.free_counts(beats * rhythm.pace)
}

fn room_at(parade: Parade, index: Size) -> Steps {
  require index + 1 < parade.formations.size

  room_in(parade.rhythm, parade.formations[index + 1].beats)
}

// The latest edition's plan for the change into the same formation.
fn handed_out_at(parade: Parade, index: Size) -> read Plan? {
  require index + 1 < parade.formations.size

  some(edition) = parade.edition else return none
  at = try parade.edition_change_at(index)
  edition.show.changes[at].plan
}

// That plan, if neither of its pictures has been touched.
fn untouched_at(parade: Parade, index: Size) -> read Plan? {
  require index + 1 < parade.formations.size

  some(plan) = handed_out_at(parade, index) else return none
  if not joins(plan, parade, index) { return none }
  plan
}

fn joins(plan: Plan, parade: Parade, index: Size) -> Bool {
  require index + 1 < parade.formations.size

  plan.from == parade.formations[index].picture and plan.to == parade.formations[index + 1].picture
}

// The change as the latest dropout left it, if neither of its pictures has been touched since.
fn dropout_change_at(parade: Parade, index: Size) -> read Change? {
  require index + 1 < parade.formations.size

  some(edition) = parade.edition else return none
  some(show) = edition.dropout_show else return none
  some(change) = show.changes.get(index) else return none
  if not joins(change.plan, parade, index) { return none }
  change
}

// The plan of a change that can be danced just as a dropout left it, or else as it was handed out.
fn settled_at(parade: Parade, index: Size) -> read Plan? {
  require index + 1 < parade.formations.size
  claim if result is some(plan) { plan.steps <= room_at(parade, index) }

  if dropout_change_at(parade, index) is some(change)
      and change.allowed == parade.formations[index + 1].beats
      and change.rhythm == parade.rhythm {
    return change.plan
  }

  some(plan) = untouched_at(parade, index) else return none
  if plan.steps > room_at(parade, index) { return none }
  plan
}

// Returns none if the change wasn't handed out, or is settled.
fn repair_at(parade: Parade, index: Size) -> Repair? {
  require index + 1 < parade.formations.size

  some(handed_out) = handed_out_at(parade, index) else return none
  if settled_at(parade, index) is not none { return none }
  link = link_at(parade, index)
  Repair { link, standing: standing.routes(handed_out, link), room: room_at(parade, index) }
}

// The same repair, as it would be if the change had only this many beats.
fn tighter(repair: Repair, rhythm: Rhythm, beats: Beats) -> Repair {
  Repair { ..repair, room: room_in(rhythm, beats) }
}

// Whether everyone has a place of their costume within this many steps, as they do in any plan.
fn is_in_reach(link: Link, steps: Steps) -> Bool {
  goals = link.to.places()
  link.from.places().all(start => {
    goals.any(goal => goal.costume == start.costume and start.cell.distance(goal.cell) <= steps)
  })
}

// The planner may miss with more beats what it finds with fewer, so before a change is called late
// it's tried with each smaller number, from the least. This is the first that hasn't failed.
fn fallback_at(parade: Parade, index: Size, answers: Answers) -> Repair? {
  require index + 1 < parade.formations.size
  claim if result is some(fallback) {
    repair_at(parade, index) is some(repair)
      and answers.to_repair(fallback) is not :gave_up
      and fallback.room <= room_at(parade, index)
      and any beats in 1..parade.formations[index + 1].beats {
        fallback == tighter(repair, parade.rhythm, beats)
      }
  }

  claim if result is none and repair_at(parade, index) is some(repair) {
    every beats in 1..parade.formations[index + 1].beats {
      not is_in_reach(repair.link, room_in(parade.rhythm, beats))
        or answers.to_repair(tighter(repair, parade.rhythm, beats)) is :gave_up
    }
  }

  repair = try repair_at(parade, index)
  for beats in 1..parade.formations[index + 1].beats {
    fallback = tighter(repair, parade.rhythm, beats)
    if not is_in_reach(repair.link, fallback.room) { continue }
    if answers.to_repair(fallback) is not :gave_up { return fallback }
  }

  none
}

pub fn repairs(parade: Parade) -> List<Repair> {
  List.filled_by(parade.formations.size - 1, index => repair_at(parade, index)).filter_map(it => it)
}

// The plan that the change is danced to. Routes are kept if that fits in the beats, and otherwise
// it's planned afresh.
fn answer_at(parade: Parade, index: Size, answers: Answers) -> Answer {
  require index + 1 < parade.formations.size
  spec afresh = answers.to_link(link_at(parade, index))
  claim never panics
  claim terminates
  claim if parade.edition is none { result == afresh }
  claim if result is :gave_up { afresh is :gave_up }

  // It's late only if there's nothing to fall back on.
  claim if result is :found(plan) and plan.steps > room_at(parade, index) {
    settled_at(parade, index) is none
      and fallback_at(parade, index, answers) is none
      and (afresh is not :found(fresh) or fresh.steps > room_at(parade, index))
      and (dropout_change_at(parade, index) is not some(left)
        or left.plan.steps > room_at(parade, index))
  }

  claim if result is :found(plan) {
    plan.from == parade.formations[index].picture
      and plan.to == parade.formations[index + 1].picture
      and parade.rhythm.beats_for(plan.steps) <= max_beats
  }

  if repair_at(parade, index) is some(repair) {
    mended = answers.to_repair(repair)
    if mended is not :gave_up { return mended }
  } else if settled_at(parade, index) is some(plan) {
    return :found(plan)
  }

  (left, room) = (dropout_change_at(parade, index)?.plan, room_at(parade, index))
  if left is some(plan) and plan.steps <= room { return :found(plan) }
  fresh = answers.to_link(link_at(parade, index))
  if fresh is :pending or (fresh is :found(plan) and plan.steps <= room) { return fresh }
  if fallback_at(parade, index, answers) is some(repair) { return answers.to_repair(repair) }

  // A change that has lost some beats needn't ask for more than its cards take.
  shorter(shorter(fresh, untouched_at(parade, index)), left)
}

// A plan that's longer than any fresh one might need more beats than a change can have.
fn shorter(answer: Answer, other: Plan?) -> Answer {
  steps_to_beat = if answer is :found(plan) { plan.steps } else { max_steps + 1 }
  if other is some(plan) and plan.steps < steps_to_beat { :found(plan) } else { answer }
}

pub type Job = plan(Link) | mend(Repair)

// What the planner has to do for the first change that's waiting for it.
pub fn next_job(parade: Parade, answers: Answers) -> Job? {
  // The planner works until no change is waiting for it.
  claim (result is none) == every index in 0..parade.formations.size - 1 {
    judge(parade, index, answers) is not :planning
  }

  // It's given nothing that it has answered already, and nothing whose counts differ.
  claim if result is some(:plan(link)) { counts_match(link) and answers.to_link(link) is :pending }
  claim if result is some(:mend(repair)) {
    counts_match(repair.link) and answers.to_repair(repair) is :pending
  }

  for index in 0..parade.formations.size - 1 {
    if judge(parade, index, answers) is not :planning { continue }
    if repair_at(parade, index) is some(repair) and answers.to_repair(repair) is :pending {
      return :mend(repair)
    }

    link = link_at(parade, index)
    if answers.to_link(link) is :pending { return :plan(link) }
    return :mend(fallback_at(parade, index, answers) else panic("it's waiting for nothing"))
  }

  none
}

pub fn verdicts(parade: Parade, answers: Answers) -> List<Verdict> {
  claim result.size == parade.formations.size - 1
  claim every index, verdict in result { verdict == judge(parade, index, answers) }

  List.filled_by(parade.formations.size - 1, index => judge(parade, index, answers))
}

pub fn judge(parade: Parade, index: Size, answers: Answers) -> Verdict {
  require index + 1 < parade.formations.size
  spec before = parade.formations[index]
  spec after = parade.formations[index + 1]
  spec known = answer_at(parade, index, answers)
  claim never panics
  claim (result is :mismatched(_)) == any costume: Costume {
    before.picture.count(costume) != after.picture.count(costume)
  }

  claim if result is :mismatched(found) { is_exact_report(found, before.picture, after.picture) }

  // It says "no route found" only if the planner gave up, and "planning" only until it answers.
  claim if result is :stuck { known is :gave_up }
  claim if result is :planning { known is :pending }

  // Any change that has a plan asks for just enough beats for it, and is accepted if it has those.
  claim (result.needed() is not none) == (known is :found(_))
  claim if known is :found(plan) { result.needed() == parade.rhythm.beats_for(plan.steps) }
  claim if result is :accepted(needed) { needed <= after.beats }
  claim if result is :late(needed) { after.beats < needed }

  link = link_at(parade, index)
  mismatches = headcount.mismatches(link.from, link.to)
  if not mismatches.is_empty() { return :mismatched(mismatches) }
  answer = answer_at(parade, index, answers)
  :found(plan) = answer else return if answer is :pending { :planning } else { :stuck }
  change = Change { plan, rhythm: parade.rhythm, allowed: parade.formations[index + 1].beats }
  if change.is_accepted() { :accepted(change.needed()) } else { :late(change.needed()) }
}

// Whether this is the parade's change at that index, as the planner planned it.
spec fn is_change_at(change: Change, parade: Parade, index: Size, answers: Answers) -> Bool {
  index + 1 < parade.formations.size
    and change.plan.from == parade.formations[index].picture
    and change.plan.to == parade.formations[index + 1].picture
    and change.allowed == parade.formations[index + 1].beats
    and change.rhythm == parade.rhythm
    and answer_at(parade, index, answers) is :found(plan)
    and change.plan.steps == plan.steps
    and every route in change.plan.routes { plan.routes.has(route) }
}

pub fn playable_show(parade: Parade, answers: Answers) -> Show {
  claim never panics
  claim terminates
  claim result.opening == parade.formations[0].picture
  claim result.changes.size < parade.formations.size
  claim every index, change in result.changes { is_change_at(change, parade, index, answers) }

  // It stops early only at a change that has no plan.
  claim if result.changes.size + 1 < parade.formations.size {
    answer_at(parade, result.changes.size, answers) is not :found(_)
  }

  var show = Show(parade.formations[0].picture)
  for index in 0..parade.formations.size - 1 {
    // Each plan starts from the picture that the show has reached.
    invariant show.changes.size == index and show.closing() == parade.formations[index].picture

    :found(plan) = answer_at(parade, index, answers) else break
    show.extend(plan, parade.rhythm, parade.formations[index + 1].beats)
  }

  show
}

// The timeline agrees with the stage and the cards. A change is played just if it and all before it
// have plans, and printed just if they're all accepted.
pub proof fn verdicts_agree_with_the_show(parade: Parade, answers: Answers, index: Size) {
  require index + 1 < parade.formations.size

  spec said = verdicts(parade, answers)
  spec show = playable_show(parade, answers)
  claim (index < show.changes.size) == every k in 0..=index { said[k] is :accepted(_) | :late(_) }
  claim (index < card.printable_changes(show)) == every k in 0..=index { said[k] is :accepted(_) }

  // It's played in the beats that it was given, or if it's late, in those that it asks for.
  claim if show.changes.get(index) is some(change) {
    match said[index] {
      :accepted(needed) => change.is_accepted()
        and change.needed() == needed
        and change.beats() == parade.formations[index + 1].beats
      :late(needed) => not change.is_accepted() and change.beats() == needed
      else => false
    }
  }

  prove every k, change in show.changes { (said[k] is :accepted(_)) == change.is_accepted() }
}

// A change that's given the beats that it asks for is accepted, whatever else has been edited. With
// an edition it may be planned again first, and fewer beats may do.
pub proof fn is_accepted_once_given(parade: Parade, edited: Parade, index: Size, answers: Answers) {
  require index + 1 < parade.formations.size and index + 1 < edited.formations.size
  require edited.rhythm == parade.rhythm and edited.edition == parade.edition
  require edited.formations[index].picture == parade.formations[index].picture
  require edited.formations[index + 1].picture == parade.formations[index + 1].picture

  claim if judge(parade, index, answers) is :late(needed)
      and edited.edition_change_at(index) == parade.edition_change_at(index)
      and edited.formations[index + 1].beats >= needed {
    judge(edited, index, answers) is :accepted(_) | :planning
  }

  claim if parade.edition is none and judge(parade, index, answers) is :late(needed) {
    (judge(edited, index, answers) == :accepted(needed))
      == (edited.formations[index + 1].beats >= needed)
  }

  prove link_at(edited, index) == link_at(parade, index)

  if edited.edition_change_at(index) == parade.edition_change_at(index) {
    prove handed_out_at(edited, index) == handed_out_at(parade, index)
    prove untouched_at(edited, index) == untouched_at(parade, index)
    if judge(parade, index, answers) is :late(needed)
        and edited.formations[index + 1].beats >= needed {
      prove answer_at(parade, index, answers) is :found(late)
        and room_at(parade, index) < late.steps <= room_at(edited, index)
      prove answer_at(edited, index, answers) is not :gave_up
      prove if answer_at(edited, index, answers) is :found(plan) {
        plan.steps <= room_at(edited, index)
      }
    }
  }
}

// More beats never undo an acceptance, whatever the planner finds or misses with each number of
// them. The change may be planned again first.
pub proof fn stays_accepted_with_more_beats(
  parade: Parade,
  edited: Parade,
  index: Size,
  answers: Answers,
) {
  require index + 1 < parade.formations.size and edited.formations.size == parade.formations.size
  require edited.rhythm == parade.rhythm and edited.edition == parade.edition
  require every at, formation in edited.formations {
    formation.id == parade.formations[at].id and formation.picture == parade.formations[at].picture
  }

  require edited.formations[index + 1].beats >= parade.formations[index + 1].beats

  claim if judge(parade, index, answers) is :accepted(_) {
    judge(edited, index, answers) is :accepted(_) | :planning
  }

  prove link_at(edited, index) == link_at(parade, index)
  prove edited.edition_change_at(index) == parade.edition_change_at(index)
  prove handed_out_at(edited, index) == handed_out_at(parade, index)
  prove untouched_at(edited, index) == untouched_at(parade, index)
  prove dropout_change_at(edited, index) == dropout_change_at(parade, index)
  prove room_at(parade, index) <= room_at(edited, index)

  if answer_at(parade, index, answers) is :found(plan) and plan.steps <= room_at(parade, index) {
    if repair_at(edited, index) is some(repair) and fallback_at(edited, index, answers) is none {
      prove every beats in 1..=parade.formations[index + 1].beats {
        beats == edited.formations[index + 1].beats
          or answers.to_repair(tighter(repair, parade.rhythm, beats)) is not :found(_)
      } by {
        if answers.to_repair(tighter(repair, parade.rhythm, beats)) is :found(found) {
          plans_are_in_reach(found, room_in(parade.rhythm, beats))
        }
      }
    }

    prove answer_at(edited, index, answers) is not :gave_up
    prove if answer_at(edited, index, answers) is :found(other) {
      other.steps <= room_at(edited, index)
    }
  }
}

proof fn plans_are_in_reach(plan: Plan, steps: Steps) {
  require plan.steps <= steps
  claim is_in_reach(Link { from: plan.from, to: plan.to }, steps)

  prove every route in plan.routes { route.start().cell.distance(route.end().cell) <= steps }

  prove every start in plan.from.places() {
    any goal in plan.to.places() {
      goal.costume == start.costume and start.cell.distance(goal.cell) <= steps
    }
  } by {
    prove any route in plan.routes { route.start() == start }
  }
}

// An edition never costs a change its acceptance, or makes it ask for more beats.
pub proof fn is_no_worse_for_an_edition(
  parade: Parade,
  plain: Parade,
  index: Size,
  answers: Answers,
) {
  require index + 1 < parade.formations.size
  require plain.edition is none
  require plain.formations == parade.formations and plain.rhythm == parade.rhythm

  spec verdict = judge(parade, index, answers)
  claim if judge(plain, index, answers) is :accepted(_) { verdict is :accepted(_) | :planning }
  claim if judge(plain, index, answers) is :late(afresh) {
    verdict is :accepted(_) | :planning or (verdict is :late(needed) and needed <= afresh)
  }
}

// A handed-out change whose pictures are untouched, and which still fits, is danced to the very
// same routes, whatever the planner says, unless a dropout has left it others.
pub proof fn keeps_what_was_handed_out(
  parade: Parade,
  edition: Edition,
  index: Size,
  at: Size,
  answers: Answers,
) {
  require index + 1 < parade.formations.size and parade.edition == edition
  require edition.formation_ids.get(at) == parade.formations[index + 1].id
    or parade.edition_change_at(index) == at

  spec plan = edition.show.changes[at].plan
  claim if plan.from == parade.formations[index].picture
      and plan.to == parade.formations[index + 1].picture
      and parade.rhythm.beats_for(plan.steps) <= parade.formations[index + 1].beats {
    answer_at(parade, index, answers) == :found(plan)
      or (dropout_change_at(parade, index) is some(left)
        and left.allowed == parade.formations[index + 1].beats
        and left.rhythm == parade.rhythm)
  }
}

// Handing out changes nobody's steps, and from then on they don't rely on the planner's answers.
pub proof fn handing_out_changes_no_route(
  parade: Parade,
  answers: Answers,
  after: Parade,
  later: Answers,
  index: Size,
) {
  spec show = playable_show(parade, answers)

  require roll.can_hand_out(parade, show) and index < show.changes.size
  require after.edition == roll.next_edition(parade, show)
  require after.formations == parade.formations and after.rhythm == parade.rhythm

  claim answer_at(after, index, later) == :found(show.changes[index].plan)

  prove dropout_change_at(after, index) is none
  prove fits_at(show.changes[index], after, index)
  keeps_what_was_handed_out(after, roll.next_edition(parade, show), index, index, later)
}

// Whether the change joins the parade's two pictures at that index, within its beats and rhythm.
pub spec fn fits_at(change: Change, parade: Parade, index: Size) -> Bool {
  index + 1 < parade.formations.size
    and joins(change.plan, parade, index)
    and change.allowed == parade.formations[index + 1].beats
    and change.rhythm == parade.rhythm
    and change.is_accepted()
}

// A show that the edition records is the one that's danced, whatever the planner says.
pub proof fn dances_what_was_recorded(
  parade: Parade,
  edition: Edition,
  show: Show,
  answers: Answers,
) {
  require parade.edition == edition and edition.records(show, parade)
  require show.changes.size + 1 == parade.formations.size
  require every index, change in show.changes { fits_at(change, parade, index) }

  spec danced = playable_show(parade, answers)
  claim roll.is_whole(parade, danced)
  claim every index, change in danced.changes {
    every route in change.plan.routes { show.changes[index].plan.routes.has(route) }
  }

  prove every index, change in show.changes {
    answer_at(parade, index, answers) == :found(change.plan)
  } by {
    if edition.dropout_show is none {
      keeps_what_was_handed_out(parade, edition, index, index, answers)
    }
  }

  prove danced.changes.size == show.changes.size
  prove every change in danced.changes { change.is_accepted() }
}
