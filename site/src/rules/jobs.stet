// What the planner has still to do, and which of its answers are worth keeping.
import ./answers { Answers, Link, Repair }
import ./choice { Job, choose, link_at }
import ./costume { Costume }
import ./headcount
import ./parade { Parade }
import ./rehearsal { judge }

// What the planner has to do for the first change that's waiting for it.
pub fn next_job(parade: Parade, answers: Answers) -> Job? {
  // The planner works until no change is waiting for it.
  claim (result is none) == every index in 0..parade.formations.size - 1 {
    judge(parade, index, answers) is not :planning
  }

  // It's given nothing that it has answered already, and nothing whose counts differ.
  claim if result is some(:plan(link)) { counts_match(link) and answers.to_link(link) is :pending }
  claim if result is some(:mend(repair)) {
    counts_match(repair.link) and answers.to_repair(repair) is :pending
  }

  for index in 0..parade.formations.size - 1 {
    link = link_at(parade, index)
    if not headcount.mismatches(link.from, link.to).is_empty() { continue }
    if choose(parade, index, answers) is :wait_for(job) { return job }
  }

  none
}

// The links whose plans are worth keeping.
pub fn matching_links(parade: Parade) -> List<Link> {
  // That's every change that could be planned, and none whose counts differ.
  claim every index in 0..parade.formations.size - 1 {
    if counts_match(link_at(parade, index)) { result.has(link_at(parade, index)) }
  }

  claim every link in result { counts_match(link) }

  links = List.filled_by(parade.formations.size - 1, index => link_at(parade, index))
  prove every link in links {
    headcount.mismatches(link.from, link.to).is_empty() == counts_match(link)
  }

  links.filter(link => headcount.mismatches(link.from, link.to).is_empty())
}

// The repairs whose answers are worth keeping, which the planner would be given if it had none.
pub fn repairs(parade: Parade) -> List<Repair> {
  choices = List.filled_by(parade.formations.size - 1, index => choose(parade, index, Answers()))
  choices.filter_map(chosen => if chosen is :wait_for(:mend(repair)) { repair } else { none })
}

spec fn counts_match(link: Link) -> Bool {
  every costume: Costume { link.from.count(costume) == link.to.count(costume) }
}
