// Judges each change of a parade, and joins up as many as can be played.
import ./answers { Answers }
import ./card
import ./change { Beats, Change }
import ./choice { choose, link_at }
import ./costume { Costume }
import ./headcount { Mismatch, is_exact_report }
import ./parade { Parade }
import ./show { Show }

pub type Verdict =
  | accepted(needed: Int)
  | late(needed: Beats)
  | mismatched(List<Mismatch>)
  | planning
  | stuck

// The beats that a verdict asks for, which it does only if there's a plan.
spec fn Verdict.needed(self) -> Int? {
  match self {
    :accepted(needed) => needed
    :late(needed) => needed
    else => none
  }
}

pub fn verdicts(parade: Parade, answers: Answers) -> List<Verdict> {
  claim result.size == parade.formations.size - 1
  claim every index, verdict in result { verdict == judge(parade, index, answers) }

  List.filled_by(parade.formations.size - 1, index => judge(parade, index, answers))
}

pub fn judge(parade: Parade, index: Size, answers: Answers) -> Verdict {
  require index + 1 < parade.formations.size
  spec before = parade.formations[index]
  spec after = parade.formations[index + 1]
  spec chosen = choose(parade, index, answers)
  claim never panics
  claim (result is :mismatched(_)) == any costume: Costume {
    before.picture.count(costume) != after.picture.count(costume)
  }

  claim if result is :mismatched(found) { is_exact_report(found, before.picture, after.picture) }

  // It says "no route found" only if the planner gave up, and "planning" only until it answers.
  claim if result is :stuck { chosen is :no_plan }
  claim if result is :planning { chosen is :wait_for(_) }

  // Any change that has a plan asks for just enough beats for it, and is accepted if it has those.
  claim (result.needed() is not none) == (chosen is :dance(_))
  claim if chosen is :dance(plan) { result.needed() == parade.rhythm.beats_for(plan.steps) }
  claim if result is :accepted(needed) { needed <= after.beats }
  claim if result is :late(needed) { after.beats < needed }

  link = link_at(parade, index)
  mismatches = headcount.mismatches(link.from, link.to)
  if not mismatches.is_empty() { return :mismatched(mismatches) }
  plan = match choose(parade, index, answers) {
    :dance(found) => found
    :wait_for(_) => return :planning
    :no_plan => return :stuck
  }

  change = Change { plan, rhythm: parade.rhythm, allowed: parade.formations[index + 1].beats }
  if change.is_accepted() { :accepted(change.needed()) } else { :late(change.needed()) }
}

// Whether this is the parade's change at that index, as the planner planned it.
spec fn is_change_at(change: Change, parade: Parade, index: Size, answers: Answers) -> Bool {
  index + 1 < parade.formations.size
    and change.plan.from == parade.formations[index].picture
    and change.plan.to == parade.formations[index + 1].picture
    and change.allowed == parade.formations[index + 1].beats
    and change.rhythm == parade.rhythm
    and choose(parade, index, answers) is :dance(plan)
    and change.plan.steps == plan.steps
    and every route in change.plan.routes { plan.routes.has(route) }
}

pub fn playable_show(parade: Parade, answers: Answers) -> Show {
  claim never panics
  claim terminates
  claim result.opening == parade.formations[0].picture
  claim result.changes.size < parade.formations.size
  claim every index, change in result.changes { is_change_at(change, parade, index, answers) }

  // It stops early only at a change that has no plan.
  claim if result.changes.size + 1 < parade.formations.size {
    choose(parade, result.changes.size, answers) is not :dance(_)
  }

  var show = Show(parade.formations[0].picture)
  for index in 0..parade.formations.size - 1 {
    // Each plan starts from the picture that the show has reached.
    invariant show.changes.size == index and show.closing() == parade.formations[index].picture

    :dance(plan) = choose(parade, index, answers) else break
    show.extend(plan, parade.rhythm, parade.formations[index + 1].beats)
  }

  show
}

// The timeline agrees with the stage and the cards. A change is played just if it and all before it
// have plans, and printed just if they're all accepted.
pub proof fn verdicts_agree_with_the_show(parade: Parade, answers: Answers, index: Size) {
  require index + 1 < parade.formations.size

  spec said = verdicts(parade, answers)
  spec show = playable_show(parade, answers)
  claim (index < show.changes.size) == every k in 0..=index { said[k] is :accepted(_) | :late(_) }
  claim (index < card.printable_changes(show)) == every k in 0..=index { said[k] is :accepted(_) }

  // It's played in the beats that it was given, or if it's late, in those that it asks for.
  claim if show.changes.get(index) is some(change) {
    match said[index] {
      :accepted(needed) => change.is_accepted()
        and change.needed() == needed
        and change.beats() == parade.formations[index + 1].beats
      :late(needed) => not change.is_accepted() and change.beats() == needed
      else => false
    }
  }

  prove every k, change in show.changes { (said[k] is :accepted(_)) == change.is_accepted() }
}
