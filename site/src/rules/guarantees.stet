// Proves what a director can count on when a change's beats are edited, and once its cards have
// been handed out. None of this runs.
import ./answers { Answers, Link }
import ./change { Change }
import ./choice {
  choose, dropout_change_at, fallback_for, handed_out_at, is_in_reach, joins, link_at, repair_at,
  room_at, room_in, tighter, untouched_at,
}
import ./edition { Edition }
import ./parade { Parade }
import ./plan { Plan }
import ./rehearsal { judge, playable_show }
import ./rhythm { Steps }
import ./roll
import ./show { Show }

// A change that's given the beats that it asks for is accepted, whatever else has been edited. With
// an edition it may be planned again first, and fewer beats may do.
pub proof fn is_accepted_once_given(parade: Parade, edited: Parade, index: Size, answers: Answers) {
  require index + 1 < parade.formations.size and index + 1 < edited.formations.size
  require edited.rhythm == parade.rhythm and edited.edition == parade.edition
  require edited.formations[index].picture == parade.formations[index].picture
  require edited.formations[index + 1].picture == parade.formations[index + 1].picture

  claim if judge(parade, index, answers) is :late(needed)
      and edited.edition_change_at(index) == parade.edition_change_at(index)
      and edited.formations[index + 1].beats >= needed {
    judge(edited, index, answers) is :accepted(_) | :planning
  }

  claim if parade.edition is none and judge(parade, index, answers) is :late(needed) {
    (judge(edited, index, answers) == :accepted(needed))
      == (edited.formations[index + 1].beats >= needed)
  }

  prove link_at(edited, index) == link_at(parade, index)

  if edited.edition_change_at(index) == parade.edition_change_at(index) {
    prove handed_out_at(edited, index) == handed_out_at(parade, index)
    prove untouched_at(edited, index) == untouched_at(parade, index)
    prove dropout_change_at(edited, index) == dropout_change_at(parade, index)
    if judge(parade, index, answers) is :late(needed)
        and edited.formations[index + 1].beats >= needed {
      prove choose(parade, index, answers) is :dance(late)
        and room_at(parade, index) < late.steps <= room_at(edited, index)
      prove choose(edited, index, answers) is not :no_plan
      prove if choose(edited, index, answers) is :dance(plan) {
        plan.steps <= room_at(edited, index)
      }
    }
  }
}

// More beats never undo an acceptance, whatever the planner finds or misses with each number of
// them. The change may be planned again first.
pub proof fn stays_accepted_with_more_beats(
  parade: Parade,
  edited: Parade,
  index: Size,
  answers: Answers,
) {
  require index + 1 < parade.formations.size and edited.formations.size == parade.formations.size
  require edited.rhythm == parade.rhythm and edited.edition == parade.edition
  require every at, formation in edited.formations {
    formation.id == parade.formations[at].id and formation.picture == parade.formations[at].picture
  }

  require edited.formations[index + 1].beats >= parade.formations[index + 1].beats

  claim if judge(parade, index, answers) is :accepted(_) {
    judge(edited, index, answers) is :accepted(_) | :planning
  }

  prove link_at(edited, index) == link_at(parade, index)
  prove edited.edition_change_at(index) == parade.edition_change_at(index)
  prove handed_out_at(edited, index) == handed_out_at(parade, index)
  prove untouched_at(edited, index) == untouched_at(parade, index)
  prove dropout_change_at(edited, index) == dropout_change_at(parade, index)
  prove room_at(parade, index) <= room_at(edited, index)

  if choose(parade, index, answers) is :dance(plan) and plan.steps <= room_at(parade, index) {
    if repair_at(edited, index) is some(repair)
        and fallback_for(repair, edited.rhythm, edited.formations[index + 1].beats, answers)
          is none {
      prove every beats in 1..=parade.formations[index + 1].beats {
        beats == edited.formations[index + 1].beats
          or answers.to_repair(tighter(repair, parade.rhythm, beats)) is not :found(_)
      } by {
        if answers.to_repair(tighter(repair, parade.rhythm, beats)) is :found(found) {
          plans_are_in_reach(found, room_in(parade.rhythm, beats))
        }
      }
    }

    prove choose(edited, index, answers) is not :no_plan
    prove if choose(edited, index, answers) is :dance(other) {
      other.steps <= room_at(edited, index)
    }
  }
}

proof fn plans_are_in_reach(plan: Plan, steps: Steps) {
  require plan.steps <= steps
  claim is_in_reach(Link { from: plan.from, to: plan.to }, steps)

  prove every route in plan.routes { route.start().cell.distance(route.end().cell) <= steps }

  prove every start in plan.from.places() {
    any goal in plan.to.places() {
      goal.costume == start.costume and start.cell.distance(goal.cell) <= steps
    }
  } by {
    prove any route in plan.routes { route.start() == start }
  }
}

// An edition never costs a change its acceptance, or makes it ask for more beats.
pub proof fn is_no_worse_for_an_edition(
  parade: Parade,
  plain: Parade,
  index: Size,
  answers: Answers,
) {
  require index + 1 < parade.formations.size
  require plain.edition is none
  require plain.formations == parade.formations and plain.rhythm == parade.rhythm

  spec verdict = judge(parade, index, answers)
  claim if judge(plain, index, answers) is :accepted(_) { verdict is :accepted(_) | :planning }
  claim if judge(plain, index, answers) is :late(fresh_needed) {
    verdict is :accepted(_) | :planning or (verdict is :late(needed) and needed <= fresh_needed)
  }
}

// A handed-out change whose pictures are untouched, and which still fits, is danced to the very
// same routes, whatever the planner says, unless a dropout has left it others.
pub proof fn keeps_what_was_handed_out(
  parade: Parade,
  edition: Edition,
  index: Size,
  at: Size,
  answers: Answers,
) {
  require index + 1 < parade.formations.size and parade.edition == edition
  require edition.formation_ids.get(at) == parade.formations[index + 1].id
    or parade.edition_change_at(index) == at

  spec plan = edition.show.changes[at].plan
  claim if plan.from == parade.formations[index].picture
      and plan.to == parade.formations[index + 1].picture
      and parade.rhythm.beats_for(plan.steps) <= parade.formations[index + 1].beats {
    choose(parade, index, answers) == :dance(plan)
      or (dropout_change_at(parade, index) is some(change)
        and change.allowed == parade.formations[index + 1].beats
        and change.rhythm == parade.rhythm)
  }
}

// Handing out changes nobody's steps, and from then on they don't rely on the planner's answers.
pub proof fn handing_out_changes_no_route(
  parade: Parade,
  answers: Answers,
  after: Parade,
  later: Answers,
  index: Size,
) {
  spec show = playable_show(parade, answers)

  require roll.can_hand_out(parade, show) and index < show.changes.size
  require after.edition == roll.next_edition(parade, show)
  require after.formations == parade.formations and after.rhythm == parade.rhythm

  claim choose(after, index, later) == :dance(show.changes[index].plan)

  prove dropout_change_at(after, index) is none
  prove fits_at(show.changes[index], after, index)
  keeps_what_was_handed_out(after, roll.next_edition(parade, show), index, index, later)
}

// Whether the change joins the parade's two pictures at that index, within its beats and rhythm.
pub spec fn fits_at(change: Change, parade: Parade, index: Size) -> Bool {
  index + 1 < parade.formations.size
    and joins(change.plan, parade, index)
    and change.allowed == parade.formations[index + 1].beats
    and change.rhythm == parade.rhythm
    and change.is_accepted()
}

// A show that the edition records is the one that's danced, whatever the planner says.
pub proof fn dances_what_was_recorded(
  parade: Parade,
  edition: Edition,
  show: Show,
  answers: Answers,
) {
  require parade.edition == edition and edition.records(show, parade)
  require show.changes.size + 1 == parade.formations.size
  require every index, change in show.changes { fits_at(change, parade, index) }

  spec danced = playable_show(parade, answers)
  claim roll.is_whole(parade, danced)
  claim every index, change in danced.changes {
    every route in change.plan.routes { show.changes[index].plan.routes.has(route) }
  }

  prove every index, change in show.changes {
    choose(parade, index, answers) == :dance(change.plan)
  } by {
    if edition.dropout_show is none {
      keeps_what_was_handed_out(parade, edition, index, index, answers)
    }
  }

  prove danced.changes.size == show.changes.size
  prove every change in danced.changes { change.is_accepted() }
}
