// Keeps the parade's changes planned. A plan depends only on its two pictures, so changing the
// beats or the pace never has to wait for the planner.
import ../planner/search { Search }
import ../rules/answers { Answers, Link, is_for }
import ../rules/plan { Plan }
import ../rules/rehearsal
import ./studio

// Answers that are no longer in use are kept for Undo, until there are this many in all.
const max_answers = 48

// The search lets the page draw after this much work, which takes about a frame.
const work_between_pauses = 6000

var answers = Answers()

live links = rehearsal.matching_links(studio.parade)
live unplanned = @links.first_where(link => not @answers.known.has(link))

pub live verdicts = rehearsal.verdicts(studio.parade, @answers)
pub live show = rehearsal.playable_show(studio.parade, @answers)

task plan_next_link {
  restart on @unplanned

  link = @unplanned else return
  answer = await search_in_turns(link)
  in_use = copy @links
  if @answers.known.size >= max_answers { @answers.keep_only(in_use) }
  @answers.record(link, answer)
}

fn search_in_turns(link: Link) -> Plan? {
  claim is_for(result, link)

  var search = Search(link.from, link.to), next_pause = 0
  loop {
    if search.work() >= next_pause {
      await sleep(1ms)
      next_pause = search.work() + work_between_pauses
    }

    match search.advance() {
      :searching => {}
      :found(plan) => return plan
      :stuck => return none
    }
  }
}
