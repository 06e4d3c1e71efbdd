// One dancer's card. Its maps have the front at the top, so that they agree with its arrows.
import ../rules/card { Move }
import ../rules/change { Change }
import ../rules/grid
import ../rules/roll { Entry }
import ../state/handouts
import ../state/planning
import ../state/studio
import ./figures { Swatch, dots, line_through }

// Every card shows the same formations behind its routes.
live backdrops =
  planning.show.changes.map(change => dots(change.plan.routes.map(route => route.end().cell)))

pub view DancerCard(entry: Entry, change_count: Size, stops_early: Bool) {
  place = planning.show.cast.get(entry.dancer) else return

  <article class="dancer-card costume-{place.costume.name}">
    <header>
      <Swatch costume={place.costume}/>
      <h2>"No. {entry.number} · {place.costume.label}"</h2>
      <span>{studio.parade.title}</span>
      if entry.mark is some(mark) {
        <strong class="mark" class.draft={mark == :draft}>{mark.label()}</strong>
      }
    </header>
    <div class="intro">
      <p class="start">
        "Start in {studio.parade.name_at(0)} at "<b>{place.cell.label()}</b>
        ": lane {grid.lane_letter(place.cell.y)} from the left, rank {grid.rank_number(place.cell.x)} from the front."
      </p>

      // A double click's second half would drop out whoever has this card's place or number next.
      // `data-one-press` isn't enough, since it acts only if the first half was on the button too.
      // This refuses any second click, even one whose first half missed.
      <button
        class="small"
        aria-label="Drop out No. {entry.number}"
        disabled={not handouts.can_drop_out}
        on.click={if event.click_count < 2 { handouts.drop_out(entry.number) }}
      >
        "Drop out"
      </button>
    </div>
    for index, change in planning.show.changes key index {
      if index < change_count { <Leg change={change} index={index} entry={entry}/> }
    }
    if stops_early {
      <p class="unfinished">"This card stops early. The next change isn't ready."</p>
    }
    <footer>
      for move in Move.all { <span><b>{move.sign}</b>" {move.meaning}"</span> }
    </footer>
  </article>
}

view Leg(change: Change, index: Size, entry: Entry) {
  route = change.plan.routes.get(entry.dancer) else return
  moves = card.moves(change, entry.dancer)

  <section>
    <svg viewBox="-1 -21 14 22" aria-hidden="true">
      <g transform="rotate(-90)">
        <path class="others" d={@backdrops.get(index)}/>
        <path class="way" d={line_through(route.cells)}/>
        <circle cx={route.end().cell.x} cy={route.end().cell.y} r="0.85"/>
      </g>
    </svg>
    <div>
      // A long card goes on to another sheet, away from its heading.
      <small class="owner">
        "No. {entry.number}"
        if entry.mark is some(mark) { " · {mark.label()}" }
      </small>
      <h3>"{studio.parade.name_at(index + 1)}: go to {route.end().cell.label()}"</h3>
      <p class="summary">{card.summary(moves)}</p>
      <ol class="beats" style.--pace="{change.rhythm.pace}">
        for beat, counts in moves.chunks(change.rhythm.pace) key beat {
          <li
            class.marching={counts.has(:march)}
            aria-label={counts.map(move => move.meaning).join(", ")}
          >
            {counts.map(move => move.sign).join("")}
          </li>
        }
      </ol>
    </div>
  </section>
}
