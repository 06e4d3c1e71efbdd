// Pictures, shows and parades for the tests, and the steps that a director takes with them.
import json
import ../planner/helpers as planner_helpers { mended, planned }
import ./answers { Answer, Answers, Link, Repair }
import ./change { Beats }
import ./costume { Costume }
import ./dropout
import ./grid { Cell, Column, Lane }
import ./jobs
import ./parade { Formation, Parade }
import ./picture { Picture }
import ./plan { Route }
import ./rehearsal { Verdict }
import ./rhythm { Rhythm }
import ./roll { Upkeep }
import ./show { Show }

// Reads a picture whose lanes are separated by slashes, such as "Y.G/.B".
pub fn drawn(lanes: Str) -> Picture {
  Picture.from_lines(lanes.split('/').map(lane => Text(lane))) else panic("that isn't a picture")
}

// Reads a cell's label, such as "A17".
pub fn cell_named(label: Str) -> Cell {
  rank = label[1..].to_int() else panic("that isn't a rank")
  Cell { x: 21 - rank, y: Int(label[0] - 'A') }
}

// Reads a picture from where each costume's dancers stand, such as "A17 G9".
pub fn placed(gold: Str, green: Str = "", blue: Str = "") -> Picture {
  var picture = Picture.empty()
  for i, labels in [gold, green, blue] {
    for label in labels.words() { picture.paint(cell_named(label), Costume.all[i]) }
  }

  picture
}

// Builds a route from the x and y of each of its cells.
pub fn route(costume: Costume, cells: [(Column, Lane)]) -> Route {
  Route { costume, cells: cells.map(((x, y)) => Cell { x, y }) }
}

// A parade at a step a beat, with the same beats for each change.
pub fn parade_through(pictures: [Picture], beats: Beats) -> Parade {
  formations = List.filled_by(pictures.size, i => Formation {
    id: i + 1,
    name: "",
    picture: pictures[i],
    beats,
  })

  Parade { title: "Test", formations, rhythm: Rhythm { pace: 1, march_gap: 4 } }
}

pub fn parade_of(pictures: [Str], beats: Beats = 4) -> Parade {
  parade_through(pictures.map(lanes => drawn(lanes)), beats)
}

// The same edition, under other pictures.
pub fn redrawn(parade: Parade, pictures: [Str]) -> Parade {
  Parade { ..parade_of(pictures), edition: parade.edition }
}

// Every change gets four beats, at a step a beat.
pub fn show_of(pictures: [Str]) -> Show {
  var show = Show(drawn(pictures[0]))
  for i in 1..pictures.size {
    show.extend(
      planned(drawn(pictures[i - 1]), drawn(pictures[i])),
      Rhythm { pace: 1, march_gap: 4 },
      4,
    )
  }

  show
}

// All that the page would ask of a planner that answers in this way.
pub fn answers_from(
  parade: Parade,
  plan: fn(Link) -> Answer,
  mend: fn(Repair) -> Answer,
) -> Answers {
  var answers = Answers()
  while jobs.next_job(parade, answers) is some(job) {
    match job {
      :plan(link) => answers.record(link, plan(link))
      :mend(repair) => answers.record_mended(repair, mend(repair))
    }
  }

  answers
}

pub fn answers_for(parade: Parade) -> Answers {
  answers_from(parade, link => :found(planned(link.from, link.to)), repair => mended(repair))
}

pub fn show_for(parade: Parade) -> Show { rehearsal.playable_show(parade, answers_for(parade)) }

pub fn verdicts_for(parade: Parade) -> List<Verdict> {
  rehearsal.verdicts(parade, answers_for(parade))
}

pub fn upkeep_for(parade: Parade) -> Upkeep? { roll.upkeep(parade, show_for(parade)) }

pub fn reprints(parade: Parade) -> List<Int>? { upkeep_for(parade)?.reprints }

pub fn marks(parade: Parade) -> List<Text> {
  roll.entries(parade, show_for(parade))
    .map(entry => "{entry.number} {entry.mark?.label() else "-"}")
}

pub fn handed_out(parade: Parade) -> Parade {
  Parade { ..parade, edition: roll.next_edition(parade, show_for(parade)) }
}

// It also checks that what's left can be saved.
pub fn dropped(parade: Parade, number: Int) -> Parade {
  show = show_for(parade)
  entry = roll.entries(parade, show).first_where(entry => entry.number == number)
    else panic("nobody has that number")
  after = dropout.without(parade, show, entry.dancer)
  expect json.decode<Parade>(json.encode(after)) == after
  after
}
