// Runs the planner to its end for a test, and makes crowds to try it on.
import random
import ../rules/answers { Answer, Repair }
import ../rules/costume { Costume }
import ../rules/grid { Cell }
import ../rules/picture { Picture }
import ../rules/plan { Plan }
import ./mending { Mending }
import ./search { Search }

pub fn run_to_the_end(take search: Search) -> Answer {
  loop {
    answer = search.advance()
    if answer is not :pending { return answer }
  }
}

pub fn searched(from: Picture, to: Picture) -> Answer { run_to_the_end(Search(from, to)) }

pub fn mended(repair: Repair) -> Answer {
  var mending = Mending.begin(repair) else return :gave_up
  loop {
    answer = mending.advance()
    if answer is not :pending { return answer }
  }
}

pub fn plan_in(answer: Answer) -> Plan {
  :found(plan) = answer else panic("the planner gave up")
  plan
}

pub fn planned(from: Picture, to: Picture) -> Plan { plan_in(searched(from, to)) }

// Fills the section from the back, a rank at a time.
pub fn packed(costumes: [Costume]) -> Picture {
  var picture = Picture.empty()
  for i, costume in costumes {
    picture.paint(Cell { x: i / grid.width, y: i % grid.width }, costume)
  }

  picture
}

pub fn bands(dancers: Int, costumes: Int) -> List<Costume> {
  List.filled_by(dancers, i => Costume.all[i * costumes / dancers])
}

pub fn scattered(dancers: Int, costumes: Int, seed: u16) -> (Picture, Picture) {
  var rng = random.new(seed), from = packed(bands(dancers, costumes)), to = copy from
  rng.shuffle(edit from.cells)
  rng.shuffle(edit to.cells)
  (from, to)
}
