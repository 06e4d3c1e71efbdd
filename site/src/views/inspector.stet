// The selected formation's name, and the change that leads to it.
import icons { Icon }
import ../rules/change { max_beats }
import ../rules/headcount { Mismatch }
import ../rules/rehearsal { Verdict }
import ../state/planning
import ../state/studio
import ./timeline { tone }

pub view Inspector() {
  <section aria-label="This formation">
    <div class="name">
      <input
        key={studio.formation.id}
        aria-label="Formation name"
        placeholder="Formation {studio.index + 1}"
        maxlength="40"
        value={studio.formation.name}
        on.change={studio.rename(value)}
      />
      <button
        class="ghost icon"
        aria-label="Delete formation"
        data-tip="Delete this formation"
        data-one-press=""
        disabled={studio.parade.formations.size == 1}
        on.click={studio.remove_formation()}
      >
        <Icon name={icons.trash_2}/>
      </button>
    </div>
    if planning.verdicts.get(studio.index - 1) is some(verdict) {
      <BeatsField/>
      <div class="report" data-tone={tone(verdict)} role="status"><Report verdict={verdict}/></div>
    } else {
      <p class="hint">
        "The section opens with this formation. Paint on the avenue to change it, or pick the next one below."
      </p>
    }
    if planning.verdicts.get(studio.index) is some(:mismatched(mismatches)) {
      <div class="report" data-tone="bad" role="status">
        <Mismatches index={studio.index} mismatches={mismatches}/>
      </div>
    }
  </section>
}

view BeatsField() {
  live beats = studio.formation.beats

  <div class="beats">
    <label for="beats">"Beats from {studio.parade.name_at(studio.index - 1)}"</label>
    <button
      class="icon"
      aria-label="One beat fewer"
      disabled={@beats == 1}
      on.click={studio.set_beats(@beats - 1)}
    >
      <Icon name={icons.minus}/>
    </button>
    <input
      id="beats"
      key={studio.formation.id}
      inputmode="numeric"
      value={@beats}
      on.change={studio.set_beats(value)}
    />
    <button
      class="icon"
      aria-label="One beat more"
      disabled={@beats == max_beats}
      on.click={studio.set_beats(@beats + 1)}
    >
      <Icon name={icons.plus}/>
    </button>
  </div>
}

view Report(verdict: Verdict) {
  live allowed = studio.formation.beats

  match verdict {
    :accepted(0) => <p><b>"Accepted."</b>" Everyone keeps their place and marches on."</p>
    :accepted(needed) => <p>
      <b>"Accepted."</b>
      " Everyone is in place after {needed} of {@allowed.with_noun("beat", "beats")}."
    </p>
    :late(needed) => {
      <p>
        <b>"Needs more time."</b>
        " The shortest plan found takes {needed} beats, and it has {@allowed}."
      </p>
      <button class="small" on.click={studio.set_beats(needed)}>"Give it {needed} beats"</button>
    }
    :mismatched(mismatches) => <Mismatches index={studio.index - 1} mismatches={mismatches}/>
    :planning => <p>"Planning everyone's steps…"</p>
    :stuck => <p>
      <b>"No route found."</b>
      " The planner gave up, though there may be one. Leave more cells empty, or add a formation in between."
    </p>
  }
}

// `index` is that of the earlier formation.
view Mismatches(index: Size, mismatches: [Mismatch]) {
  <p>
    <b>"Counts differ"</b>
    " from {studio.parade.name_at(index)} to {studio.parade.name_at(index + 1)}."
  </p>
  <ul>
    for mismatch in mismatches { <li>{mismatch.sentence()}</li> }
  </ul>
}
