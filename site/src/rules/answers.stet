// What the planner has made of each pair of pictures that it was given, afresh or around an
// edition.
import ./picture { Picture }
import ./plan { Plan, Route }
import ./rhythm { Steps, max_steps }

// Two pictures that follow each other.
pub data Link { from: Picture, to: Picture }

// A change that has standing routes from an edition, and beats that have room for this many steps.
pub data Repair { link: Link, standing: List<Route>, room: Steps }

// An answer is none where the planner got stuck.
pub type Answers { pub readonly known: Map<Link, Plan?>, pub readonly mended: Map<Repair, Plan?> }
  // A plan is only ever kept under its own two pictures.
  claim every link, answer in @known { is_for(answer, link) }
  claim every repair, answer in @mended { mends(answer, repair) }

pub spec fn is_for(answer: Plan?, link: Link) -> Bool {
  plan = answer else return true
  plan.from == link.from and plan.to == link.to and plan.steps <= max_steps
}

// A plan that keeps routes is never late.
pub spec fn mends(answer: Plan?, repair: Repair) -> Bool {
  plan = answer else return true
  plan.from == repair.link.from and plan.to == repair.link.to and plan.steps <= repair.room
}

pub fn Answers.new() -> Answers { Answers { known: Map(), mended: Map() } }

pub fn Answers.record(edit self, link: Link, answer: Plan?) {
  proved require is_for(answer, link)
  claim @known.get(link) == some(answer)
  claim every other: Link {
    other == link or @known.get(other) == (old @known).get(other)
  }

  @known[link] = answer
}

pub fn Answers.record_mended(edit self, repair: Repair, answer: Plan?) {
  proved require mends(answer, repair)
  claim @mended.get(repair) == some(answer)
  claim every other: Repair {
    other == repair or @mended.get(other) == (old @mended).get(other)
  }

  @mended[repair] = answer
}

pub fn Answers.keep_only(edit self, links: [Link], repairs: [Repair]) {
  claim every link: Link {
    @known.get(link) == if links.has(link) { (old @known).get(link) } else { none }
  }

  claim every repair: Repair {
    @mended.get(repair) == if is_among(repair, repairs) { (old @mended).get(repair) } else { none }
  }

  @known.retain((link, _) => links.has(link))
  @mended.retain((repair, _) => is_among(repair, repairs))
}

// A change may fall back on its own repair with less room.
fn is_among(repair: Repair, repairs: [Repair]) -> Bool {
  repairs.any(other => {
    repair.room <= other.room and repair.link == other.link and repair.standing == other.standing
  })
}
