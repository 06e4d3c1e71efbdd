// What the planner has made of each pair of pictures that it was given, afresh or around an
// edition.
import ./picture { Picture }
import ./plan { Plan, Route }
import ./rhythm { Steps, max_steps }

// Two pictures that follow each other.
pub data Link { from: Picture, to: Picture }

// A change that has standing routes from an edition, and beats that have room for this many steps.
pub data Repair { link: Link, standing: List<Route>, room: Steps }

// What the planner has made of a link or a repair so far. If it gave up, there may still be a plan.
pub type Answer = pending | found(Plan) | gave_up

pub type Answers { fresh: Map<Link, Answer>, mended: Map<Repair, Answer> }
  // A plan is only ever kept under its own two pictures.
  claim every link, answer in @fresh { is_for(answer, link) }
  claim every repair, answer in @mended { mends(answer, repair) }

pub spec fn is_for(answer: Answer, link: Link) -> Bool {
  :found(plan) = answer else return true
  plan.from == link.from and plan.to == link.to and plan.steps <= max_steps
}

// A plan that keeps routes is never late.
pub spec fn mends(answer: Answer, repair: Repair) -> Bool {
  :found(plan) = answer else return true
  plan.from == repair.link.from and plan.to == repair.link.to and plan.steps <= repair.room
}

pub fn Answers.new() -> Answers { Answers { fresh: Map(), mended: Map() } }

pub fn Answers.count(self) -> Int { @fresh.size + @mended.size }

pub fn Answers.to_link(self, link: Link) -> Answer { @fresh.get(link) else :pending }

pub fn Answers.to_repair(self, repair: Repair) -> Answer { @mended.get(repair) else :pending }

pub fn Answers.record(edit self, link: Link, answer: Answer) {
  proved require answer is not :pending and is_for(answer, link)
  claim @to_link(link) == answer
  claim every other: Link {
    other == link or @to_link(other) == (old self).to_link(other)
  }

  @fresh[link] = answer
}

pub fn Answers.record_mended(edit self, repair: Repair, answer: Answer) {
  proved require answer is not :pending and mends(answer, repair)
  claim @to_repair(repair) == answer
  claim every other: Repair {
    other == repair or @to_repair(other) == (old self).to_repair(other)
  }

  @mended[repair] = answer
}

pub fn Answers.keep_only(edit self, links: [Link], repairs: [Repair]) {
  claim every link: Link {
    @to_link(link) == if links.has(link) { (old self).to_link(link) } else { :pending }
  }

  claim every repair: Repair {
    @to_repair(repair)
      == if is_among(repair, repairs) { (old self).to_repair(repair) } else { :pending }
  }

  @fresh.retain((link, _) => links.has(link))
  @mended.retain((repair, _) => is_among(repair, repairs))
}

// A change may fall back on its own repair with less room.
fn is_among(repair: Repair, repairs: [Repair]) -> Bool {
  repairs.any(other => {
    repair.room <= other.room and repair.link == other.link and repair.standing == other.standing
  })
}
