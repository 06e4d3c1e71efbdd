// The formations in order, with how each change between them stands.
import icons { Icon }
import extra/sortable { Sortable }
import ../rules/change { Beats }
import ../rules/parade { max_formations }
import ../rules/picture { Picture }
import ../rules/rehearsal { Verdict }
import ../state/planning
import ../state/player
import ../state/studio
import ./figures { Thumbnail }

// The first formation has no change before it, and so no verdict.
data Entry { id: Int, name: Text, picture: Picture, beats: Beats, verdict: Verdict? }

live entries = List.filled_by(studio.parade.formations.size, index => {
  formation = studio.parade.formations[index]
  Entry {
    id: formation.id,
    name: studio.parade.name_at(index),
    picture: formation.picture,
    beats: formation.beats,
    verdict: planning.verdicts.get(index - 1),
  }
})

pub view Timeline() {
  var has_appeared = false
  live selected_id = studio.formation.id

  // The row may be longer than the window. The page itself shouldn't scroll as it opens.
  task reveal_selected {
    restart on @selected_id

    if @has_appeared { Window.scroll_into_view("formation-{@selected_id}") }
    @has_appeared = true
  }

  <section class="timeline" aria-label="Running order">
    <Sortable
      items={@entries}
      id={entry => entry.id}
      name={entry => entry.name}
      label="Formations"
      flow={:across}
      on.move={studio.reorder(value)}
    >
      view row(entry) { <Tile entry={entry}/> }
    </Sortable>
    <button
      class="add"
      disabled={@entries.size == max_formations}
      on.click={studio.add_formation()}
    >
      <Icon name={icons.plus}/><span>"Add formation"</span>
    </button>
  </section>
}

view Tile(entry: Entry) {
  if entry.verdict is some(verdict) {
    <button
      class="plain change"
      class.playing={@playing_id == entry.id}
      data-tone={tone(verdict)}
      on.click={open(entry.id)}
    >
      <b>{entry.beats.with_noun("beat", "beats")}</b>
      <span class="arrow"></span>
      <small>{summary(verdict)}</small>
    </button>
  }
  <button
    id="formation-{entry.id}"
    class="plain tile"
    aria-current={entry.id == studio.formation.id}
    on.click={open(entry.id)}
  >
    <Thumbnail picture={entry.picture}/>
    <span>{entry.name}</span>
  </button>
}

live playing_id = player.current.map(frame => studio.parade.formations[frame.change_index + 1].id)

fn open(id: Int) {
  player.stop()
  studio.select(id)
}

fn summary(verdict: Verdict) -> Text {
  match verdict {
    :accepted(_) => "✓ fits"
    :late(needed) => "needs {needed}"
    :mismatched(_) => "counts differ"
    :planning => "planning…"
    :stuck => "no route found"
  }
}

pub table tone(verdict: Verdict) -> Literal {
  :accepted(_)             => "good"
  :late(_)                 => "late"
  :mismatched(_) or :stuck => "bad"
  :planning                => "unknown"
}
