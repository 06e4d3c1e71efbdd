// The controls for playing the show.
import icons { Icon }
import ../rules/parade { Tempo }
import ../state/drums
import ../state/planning
import ../state/player
import ../state/studio

pub view Transport() {
  <div class="transport">
    <button class="primary play" disabled={not player.can_play} on.click={player.toggle()}>
      if player.is_playing {
        <Icon name={icons.pause}/>"Pause"
      } else {
        <Icon name={icons.play}/>"Play"
      }
    </button>
    <button
      class="ghost icon"
      aria-label="Play from the start"
      data-tip="Play from the start"
      disabled={not player.can_play}
      on.click={player.play_from_start()}
    >
      <Icon name={icons.skip_back}/>
    </button>
    if player.can_play { <Scrubber/> } else { <p class="hint">{why_not()}</p> }
    <button class="ghost" aria-pressed={player.shows_routes} on.click={player.toggle_routes()}>
      <Icon name={icons.route}/>"Routes"
    </button>
    <button class="ghost" aria-pressed={drums.is_on} on.click={drums.toggle()}>
      <Icon name={icons.drum}/>"Drums"
    </button>
    <label class="tempo">
      <input
        aria-label="Tempo"
        inputmode="numeric"
        value={studio.parade.tempo}
        on.change={set_tempo(value)}
      />
      "bpm"
    </label>
  </div>
}

fn set_tempo(tempo: Tempo) { studio.change(it => it.tempo = tempo) }

fn why_not() -> Str {
  if planning.show.cast.is_empty() { return "Paint some dancers in the first formation." }
  match planning.verdicts.first() {
    none => "Add a second formation, and then there's a change to play."
    some(:planning) => "Planning the first change…"
    else => "The first change has no plan, so there's nothing to play."
  }
}

// The slider moves a count at a time, over a bar with a segment for each change.
view Scrubber() {
  live pace = studio.parade.rhythm.pace
  live count =
    ((player.time else 0.0) * F64(@pace)).round().to_int_clamped(0, player.total_beats * @pace)

  <div class="scrubber">
    <div class="segments" aria-hidden="true">
      for index, change in planning.show.changes key index {
        <span style.flex-grow="{change.allowed}"></span>
        if not change.is_accepted() {
          <span class="overrun" style.flex-grow="{change.beats() - change.allowed}"></span>
        }
      }
    </div>
    <input
      type="range"
      aria-label="Place in the show"
      aria-valuetext="Beat {@count.ceil_div(@pace)}"
      min="0"
      max={player.total_beats * @pace}
      value={@count}
      on.input={player.seek(F64(value) / F64(@pace))}
    />
  </div>
  <p class="length">
    "{player.total_beats.with_noun("beat", "beats")}, {planning.show.advance_before(planning.show.changes.size).with_noun("cell", "cells")} forward"
  </p>
}
