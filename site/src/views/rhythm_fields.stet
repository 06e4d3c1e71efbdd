// The pace and the march, which hold for the whole parade.
import ../rules/rhythm { MarchGap, Pace }
import ../state/studio

const march_gaps: List<MarchGap> = [2, 4, 8]

pub view RhythmFields() {
  live rhythm = studio.parade.rhythm

  <section aria-labelledby="rhythm-heading">
    <h2 id="rhythm-heading">"Rhythm"</h2>
    <div class="fields">
      <label>
        "Pace, at most"
        <select value={@rhythm.pace} on.change={studio.change(it => it.rhythm.pace = value)}>
          for pace in 1..=3 {
            <option value="{pace}">"{pace.with_noun("step", "steps")} a beat"</option>
          }
        </select>
      </label>
      <label>
        "March forward"
        <select
          value={@rhythm.march_gap}
          on.change={studio.change(it => it.rhythm.march_gap = value)}
        >
          for gap in march_gaps { <option value="{gap}">"every {gap} beats"</option> }
        </select>
      </label>
    </div>
    <p class="hint">"The marching step counts toward the pace."</p>
  </section>
}
