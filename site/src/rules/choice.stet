// Chooses the plan that each change is danced to. Change 0 leads from the first formation to the
// second.
import ./answers { Answers, Link, Repair }
import ./change { Beats, Change, max_beats }
import ./parade { Parade }
import ./plan { Plan }
import ./rhythm { Rhythm, Steps, max_steps }
import ./standing

pub type Job = plan(Link) | mend(Repair)

pub type Choice = dance(Plan) | wait_for(Job) | no_plan

// This is the whole order of preference. It stops at the first answer that it needs and doesn't
// have, so it's also the order in which the planner is given its jobs.
pub fn choose(parade: Parade, index: Size, answers: Answers) -> Choice {
  require index + 1 < parade.formations.size
  spec fresh_answer = answers.to_link(link_at(parade, index))
  claim never panics
  claim terminates
  claim if parade.edition is none {
    result == match fresh_answer {
      :pending => Choice.wait_for(:plan(link_at(parade, index)))
      :found(plan) => Choice.dance(plan)
      :gave_up => Choice.no_plan
    }
  }

  claim if result is :no_plan { fresh_answer is :gave_up }
  claim match result {
    :wait_for(:plan(link)) => answers.to_link(link) is :pending
    :wait_for(:mend(repair)) => answers.to_repair(repair) is :pending
    else => true
  }

  // A change is late only if there's nothing else that fits.
  claim if result is :dance(plan) and plan.steps > room_at(parade, index) {
    (fresh_answer is not :found(fresh) or fresh.steps > room_at(parade, index))
      and (untouched_at(parade, index) is not some(held) or held.steps > room_at(parade, index))
      and (dropout_change_at(parade, index) is not some(change)
        or (change.plan.steps > room_at(parade, index) and not is_timed_as(change, parade, index)))
      and (repair_at(parade, index) is not some(repair)
        or fallback_for(repair, parade.rhythm, parade.formations[index + 1].beats, answers) is none)
  }

  claim if result is :dance(plan) {
    plan.from == parade.formations[index].picture
      and plan.to == parade.formations[index + 1].picture
      and parade.rhythm.beats_for(plan.steps) <= max_beats
  }

  room = room_at(parade, index)

  // 1. What a dropout left, if the change's beats and rhythm are still as they were then.
  after_dropout = dropout_change_at(parade, index)
  if after_dropout is some(change) and is_timed_as(change, parade, index) {
    return :dance(change.plan)
  }

  // 2. What was handed out, if it fits.
  untouched = untouched_at(parade, index)
  if untouched is some(plan) and plan.steps <= room { return :dance(plan) }

  // 3. A way round the routes that still stand. It's only looked for within the change's beats.
  repair = repair_at(parade, index)
  if repair is some(roomy) {
    mended = outcome(:mend(roomy), answers)
    if mended is not :no_plan { return mended }
  }

  // 4. What a dropout left, if it fits the beats and rhythm that the change has now.
  if after_dropout is some(change) and change.plan.steps <= room { return :dance(change.plan) }

  // 5. A fresh plan, if it fits.
  fresh = outcome(:plan(link_at(parade, index)), answers)
  if fresh is :wait_for(_) or (fresh is :dance(plan) and plan.steps <= room) { return fresh }

  // 6. A way round that's found with fewer beats, so that more beats never undo an acceptance.
  beats = parade.formations[index + 1].beats
  if repair is some(roomy) and fallback_for(roomy, parade.rhythm, beats, answers) is some(tight) {
    return outcome(:mend(tight), answers)
  }

  // 7. Nothing fits, so the change is late by as little as it can be, if it has a plan at all.
  shorter(shorter(fresh, untouched), after_dropout?.plan)
}

// The choice that there would be if it all hung on this one job.
fn outcome(take job: Job, answers: Answers) -> Choice {
  answer = match job {
    :plan(link) => answers.to_link(link)
    :mend(repair) => answers.to_repair(repair)
  }

  match take answer {
    :pending => :wait_for(job)
    :found(plan) => :dance(plan)
    :gave_up => :no_plan
  }
}

// A plan that's longer than any fresh one might need more beats than a change can have.
fn shorter(take choice: Choice, other: read Plan?) -> Choice {
  steps_to_beat = if choice is :dance(plan) { plan.steps } else { max_steps + 1 }
  if other is some(plan) and plan.steps < steps_to_beat { :dance(plan) } else { choice }
}

pub fn link_at(parade: Parade, index: Size) -> Link {
  require index + 1 < parade.formations.size
  claim result.from == parade.formations[index].picture
  claim result.to == parade.formations[index + 1].picture

  Link { from: parade.formations[index].picture, to: parade.formations[index + 1].picture }
}

// How many steps these beats have room for.
pub fn room_in(rhythm: Rhythm, beats: Beats) -> Steps {
  claim every steps: Steps { (steps <= result) == (rhythm.beats_for(steps) <= beats) }

  rhythm.free_counts(beats * rhythm.pace)
}

pub fn room_at(parade: Parade, index: Size) -> Steps {
  require index + 1 < parade.formations.size

  room_in(parade.rhythm, parade.formations[index + 1].beats)
}

pub fn joins(plan: Plan, parade: Parade, index: Size) -> Bool {
  require index + 1 < parade.formations.size

  plan.from == parade.formations[index].picture and plan.to == parade.formations[index + 1].picture
}

pub fn is_timed_as(change: Change, parade: Parade, index: Size) -> Bool {
  require index + 1 < parade.formations.size

  change.allowed == parade.formations[index + 1].beats and change.rhythm == parade.rhythm
}

// The latest edition's plan for the change into the same formation.
pub fn handed_out_at(parade: Parade, index: Size) -> read Plan? {
  require index + 1 < parade.formations.size

  some(edition) = parade.edition else return none
  at = try parade.edition_change_at(index)
  edition.show.changes[at].plan
}

// That plan, if neither of its pictures has been touched.
pub fn untouched_at(parade: Parade, index: Size) -> read Plan? {
  require index + 1 < parade.formations.size

  some(plan) = handed_out_at(parade, index) else return none
  if not joins(plan, parade, index) { return none }
  plan
}

// The change as the latest dropout left it, if neither of its pictures has been touched since.
pub fn dropout_change_at(parade: Parade, index: Size) -> read Change? {
  require index + 1 < parade.formations.size

  some(edition) = parade.edition else return none
  some(show) = edition.dropout_show else return none
  some(change) = show.changes.get(index) else return none
  if not joins(change.plan, parade, index) { return none }
  change
}

// Returns none if the change wasn't handed out.
pub fn repair_at(parade: Parade, index: Size) -> Repair? {
  require index + 1 < parade.formations.size

  some(handed_out) = handed_out_at(parade, index) else return none
  link = link_at(parade, index)
  Repair { link, standing: standing.routes(handed_out, link), room: room_at(parade, index) }
}

// The planner may miss with more beats what it finds with fewer, so a repair is tried with each
// smaller number, from the least. This is the first that hasn't failed.
pub fn fallback_for(repair: Repair, rhythm: Rhythm, allowed: Beats, answers: Answers) -> Repair? {
  claim if result is some(fallback) {
    answers.to_repair(fallback) is not :gave_up
      and fallback.room <= room_in(rhythm, allowed)
      and any beats in 1..allowed { fallback == tighter(repair, rhythm, beats) }
  }

  claim if result is none {
    every beats in 1..allowed {
      not is_in_reach(repair.link, room_in(rhythm, beats))
        or answers.to_repair(tighter(repair, rhythm, beats)) is :gave_up
    }
  }

  for beats in 1..allowed {
    fallback = tighter(repair, rhythm, beats)
    if not is_in_reach(repair.link, fallback.room) { continue }
    if answers.to_repair(fallback) is not :gave_up { return fallback }
  }

  none
}

// The same repair, as it would be if the change had only this many beats.
pub fn tighter(repair: Repair, rhythm: Rhythm, beats: Beats) -> Repair {
  Repair { ..repair, room: room_in(rhythm, beats) }
}

// Whether everyone has a place of their costume within this many steps, as they do in any plan.
pub fn is_in_reach(link: Link, steps: Steps) -> Bool {
  goals = link.to.places()
  link.from.places().all(start => {
    goals.any(goal => goal.costume == start.costume and start.cell.distance(goal.cell) <= steps)
  })
}
