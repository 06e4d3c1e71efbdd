// The controls for playing the show.
import icons { Icon }
import ../state/drums
import ../state/planning
import ../state/player
import ../state/studio

pub view Transport() {
  <div class="transport">
    <button class="primary play" disabled={not player.can_play} on.click={player.toggle()}>
      if player.is_playing {
        <Icon name={icons.pause}/>"Pause"
      } else {
        <Icon name={icons.play}/>"Play"
      }
    </button>
    <button
      class="ghost icon"
      aria-label="Play from the start"
      data-tip="Play from the start"
      disabled={not player.can_play}
      on.click={player.play_from_start()}
    >
      <Icon name={icons.skip_back}/>
    </button>
    if player.can_play { <Scrubber/> } else { <p class="hint">{why_not()}</p> }
    <button
      class="ghost"
      aria-label="Routes"
      aria-pressed={player.shows_routes}
      on.click={player.toggle_routes()}
    >
      <Icon name={icons.route}/><span class="wide-only">"Routes"</span>
    </button>
    <button class="ghost" aria-label="Drums" aria-pressed={drums.is_on} on.click={drums.toggle()}>
      <Icon name={icons.drum}/><span class="wide-only">"Drums"</span>
    </button>
  </div>
}

fn why_not() -> Str {
  if planning.show.cast.is_empty() { return "Paint some dancers in the first formation." }
  match planning.verdicts.first() {
    none => "Add a second formation to play a change."
    some(:planning) => "Planning the first change…"
    else => "The first change can't be played yet."
  }
}

// The slider moves a count at a time. It's invisible, over a bar with a segment for each change.
view Scrubber() {
  live pace = studio.parade.rhythm.pace
  live percent = (player.time else 0.0) * 100.0 / F64(max(player.total_beats, 1))
  live count =
    ((player.time else 0.0) * F64(@pace)).round().to_int_clamped(0, player.total_beats * @pace)

  <div class="scrubber">
    <div class="segments" aria-hidden="true">
      for index, change in planning.show.changes key index {
        <span style.flex-grow="{change.allowed}"></span>
        if not change.is_accepted() {
          <span class="overrun" style.flex-grow="{change.beats() - change.allowed}"></span>
        }
      }
      <i class="playhead" style.left="{@percent}%"></i>
    </div>
    <input
      type="range"
      aria-label="Place in the show"
      aria-valuetext="Beat {@count.ceil_div(@pace)}"
      min="0"
      max={player.total_beats * @pace}
      value={@count}
      on.input={player.seek(F64(value) / F64(@pace))}
    />
  </div>
}
