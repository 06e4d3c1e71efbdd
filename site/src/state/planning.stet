// Keeps the parade's changes planned. With no edition a plan depends only on its two pictures, so
// changing the beats or the pace never has to wait for the planner.
import ../planner/mending { Mending }
import ../planner/search { Search }
import ../rules/answers { Answers, Link, Repair, is_for, mends }
import ../rules/plan { Plan }
import ../rules/rehearsal
import ./studio

// Answers that are no longer in use are kept for Undo, until there are this many in all.
const max_answers = 48

// The search lets the page draw after this much work, which takes about a frame.
const work_between_pauses = 6000

var answers = Answers()

live job = rehearsal.next_job(studio.parade, @answers)

pub live verdicts = rehearsal.verdicts(studio.parade, @answers)
pub live show = rehearsal.playable_show(studio.parade, @answers)

task do_next_job {
  restart on @job

  match copy @job {
    none => {}
    some(:plan(link)) => {
      answer = await search_in_turns(link)
      make_room()
      @answers.record(link, answer)
    }
    some(:mend(repair)) => {
      (answer, fresh) = await mend_in_turns(repair, @answers.known.get(repair.link))
      make_room()
      @answers.record_mended(repair, answer)
      if fresh is some(found) { @answers.record(repair.link, found) }
    }
  }
}

fn make_room() {
  if @answers.known.size + @answers.mended.size < max_answers { return }
  @answers.keep_only(rehearsal.matching_links(studio.parade), rehearsal.repairs(studio.parade))
}

fn search_in_turns(link: Link) -> Plan? {
  claim is_for(result, link)

  var search = Search(link.from, link.to), next_pause = 0
  loop {
    if search.work() >= next_pause {
      await sleep(1ms)
      next_pause = search.work() + work_between_pauses
    }

    match search.advance() {
      :searching => {}
      :found(plan) => return plan
      :stuck => return none
    }
  }
}

// It's given what planning afresh gives, if that's known, and gives it back if it is by then.
fn mend_in_turns(repair: Repair, fresh: Plan??) -> (Plan?, Plan??) {
  proved require if fresh is some(answer) { is_for(answer, repair.link) }
  claim mends(result.0, repair)
  claim if result.1 is some(answer) { is_for(answer, repair.link) }

  var mending = Mending.begin(repair, fresh) else return (none, fresh)
  var next_pause = 0
  loop {
    if mending.work() >= next_pause {
      await sleep(1ms)
      next_pause = mending.work() + work_between_pauses
    }

    match mending.advance() {
      :searching => {}
      :found(plan) => return (plan, mending.fresh_answer)
      :stuck => return (none, mending.fresh_answer)
    }
  }
}
