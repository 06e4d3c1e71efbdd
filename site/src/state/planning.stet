// Keeps the parade's changes planned. With no edition a plan depends only on its two pictures, so
// changing the beats or the pace never has to wait for the planner.
import ../planner/mending { Mending }
import ../planner/search { Search }
import ../rules/answers { Answer, Answers, Link, Repair, is_for, mends }
import ../rules/jobs
import ../rules/rehearsal
import ./studio

// Answers that are no longer in use are kept for Undo, until there are this many in all.
const max_answers = 48

// The search lets the page draw after this much work, which takes about a frame.
const work_between_pauses = 6000

var answers = Answers()

live job = jobs.next_job(studio.parade, @answers)

pub live verdicts = rehearsal.verdicts(studio.parade, @answers)
pub live show = rehearsal.playable_show(studio.parade, @answers)

task do_next_job {
  restart on @job

  match copy @job {
    none => {}
    some(:plan(link)) => {
      answer = await search_in_turns(link)
      make_room()
      @answers.record(link, answer)
    }
    some(:mend(repair)) => {
      outcome = await mend_in_turns(repair, @answers.to_link(repair.link))
      make_room()
      @answers.record_mended(repair, outcome.mended)
      if outcome.fresh is not :pending { @answers.record(repair.link, outcome.fresh) }
    }
  }
}

fn make_room() {
  if @answers.count() < max_answers { return }
  @answers.keep_only(jobs.matching_links(studio.parade), jobs.repairs(studio.parade))
}

fn search_in_turns(link: Link) -> Answer {
  claim result is not :pending and is_for(result, link)

  var search = Search(link.from, link.to)
  await in_turns(edit search, it => it.work(), it => it.advance())
}

// A mending that finds no way round plans the change afresh, as a last resort. It's lent that
// answer if there is one, and otherwise its own is kept, so that the search isn't made twice.
data Outcome { mended: Answer, fresh: Answer }

fn mend_in_turns(repair: Repair, fresh: Answer) -> Outcome {
  proved require is_for(fresh, repair.link)
  claim result.mended is not :pending and mends(result.mended, repair)
  claim is_for(result.fresh, repair.link)

  var mending = Mending.begin(repair, fresh) else return Outcome { mended: :gave_up, fresh }
  mended = await in_turns(edit mending, it => it.work(), it => it.advance())
  Outcome { mended, fresh: mending.fresh_answer }
}

// Runs a planner until it answers, and lets the page draw meanwhile.
fn in_turns<T>(edit planner: T, work: fn(T) -> Int, advance: fn(edit T) -> Answer) -> Answer {
  var next_pause = 0
  loop {
    if work(planner) >= next_pause {
      await sleep(1ms)
      next_pause = work(planner) + work_between_pauses
    }

    answer = advance(edit planner)
    if answer is not :pending { return answer }
  }
}
