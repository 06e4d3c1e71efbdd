// Runs the planner to its end for a test, and makes crowds to try it on.
import random
import ../rules/answers { Repair }
import ../rules/costume { Costume }
import ../rules/grid { Cell }
import ../rules/picture { Picture }
import ../rules/plan { Plan }
import ./mending { Mending }
import ./search { Search }

// Returns none if it gets stuck.
pub fn run_to_the_end(take search: Search) -> Plan? {
  loop {
    match search.advance() {
      :searching => {}
      :found(plan) => return plan
      :stuck => return none
    }
  }
}

pub fn find_plan(from: Picture, to: Picture) -> Plan? { run_to_the_end(Search(from, to)) }

pub fn planned(from: Picture, to: Picture) -> Plan {
  find_plan(from, to) else panic("the search got stuck")
}

// Runs a whole mending. Returns none if it gets stuck.
pub fn mended(repair: Repair) -> Plan? {
  var mending = try Mending.begin(repair)
  loop {
    match mending.advance() {
      :searching => {}
      :found(plan) => return plan
      :stuck => return none
    }
  }
}

// Fills the section from the back, a rank at a time.
pub fn packed(costumes: [Costume]) -> Picture {
  var picture = Picture.empty()
  for i, costume in costumes {
    picture.paint(Cell { x: i / grid.width, y: i % grid.width }, costume)
  }

  picture
}

pub fn bands(dancers: Int, costumes: Int) -> List<Costume> {
  List.filled_by(dancers, i => Costume.all[i * costumes / dancers])
}

pub fn scattered(dancers: Int, costumes: Int, seed: u16) -> (Picture, Picture) {
  var rng = random.new(seed), from = packed(bands(dancers, costumes)), to = copy from
  rng.shuffle(edit from.cells)
  rng.shuffle(edit to.cells)
  (from, to)
}
