// What the planner has made of each pair of pictures that it was given.
import ./picture { Picture }
import ./plan { Plan, Route }
import ./rhythm { Steps }

// Two pictures that follow each other.
pub data Link { from: Picture, to: Picture }

// A change that has standing routes from an edition, and beats that have room for this many steps.
pub data Repair { link: Link, standing: List<Route>, room: Steps }

// An answer is none where the planner got stuck.
pub type Answers { pub readonly known: Map<Link, Plan?> }
  // A plan is only ever kept under its own two pictures.
  claim every link, answer in @known { is_for(answer, link) }

pub spec fn is_for(answer: Plan?, link: Link) -> Bool {
  plan = answer else return true
  plan.from == link.from and plan.to == link.to
}

pub fn Answers.new() -> Answers { Answers { known: Map() } }

pub fn Answers.record(edit self, link: Link, answer: Plan?) {
  proved require is_for(answer, link)
  claim @known.get(link) == some(answer)
  claim every other: Link {
    other == link or @known.get(other) == (old @known).get(other)
  }

  @known[link] = answer
}

pub fn Answers.keep_only(edit self, links: [Link]) {
  claim every link: Link {
    @known.get(link) == if links.has(link) { (old @known).get(link) } else { none }
  }

  @known.retain((link, _) => links.has(link))
}
