// The pace, the march and the tempo, which hold for the whole parade.
import ../rules/rhythm { MarchGap }
import ../state/planning
import ../state/player
import ../state/studio

const march_gaps: List<MarchGap> = [2, 4, 8]

pub view RhythmFields() {
  live rhythm = studio.parade.rhythm
  live advance = planning.show.advance_before(planning.show.changes.size)

  <section aria-labelledby="rhythm-heading">
    <h2 id="rhythm-heading">
      "Rhythm"
      if player.can_play {
        <small class="length">
          "{player.total_beats.with_noun("beat", "beats")}, {@advance.with_noun("cell", "cells")} forward"
        </small>
      }
    </h2>
    <div class="fields">
      <label>
        "Pace, at most"
        <select value={@rhythm.pace} on.change={studio.set_pace(value)}>
          for pace in 1..=3 {
            <option value="{pace}">"{pace.with_noun("step", "steps")} a beat"</option>
          }
        </select>
      </label>
      <label>
        "March forward"
        <select value={@rhythm.march_gap} on.change={studio.set_march_gap(value)}>
          for gap in march_gaps { <option value="{gap}">"every {gap} beats"</option> }
        </select>
      </label>
      <p class="hint">"The marching step counts toward the pace."</p>
      <label class="tempo">
        "Tempo"
        <input inputmode="numeric" value={studio.parade.tempo} on.change={studio.set_tempo(value)}/>
      </label>
    </div>
  </section>
}
