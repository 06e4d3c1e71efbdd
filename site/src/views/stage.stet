// The large picture of the section on the avenue.
import icons { Icon }
import ../rules/frame { Frame }
import ../state/handouts
import ../state/planning
import ../state/player
import ../state/studio
import ./avenue { Avenue }
import ./editions { ReprintCount }
import ./painting { Painting }
import ./performance { Performance, Routes }

pub view Stage() {
  <div class="frame">
    <svg class="stage" viewBox="-1.5 -2.3 23 16.6" role="group" aria-label="The avenue">
      <Avenue travelled={player.current?.travelled else 0.0}/>
      if player.current is some(frame) {
        <Performance frame={frame}/>
      } else {
        // No routes lead to the first formation, so it shows those that leave it.
        if player.shows_routes
            and planning.show.changes.get(max(studio.index - 1, 0)) is some(change) {
          <Routes routes={change.plan.routes}/>
        }
        <Painting/>
      }
    </svg>
    if player.current is some(frame) { <Captions frame={frame}/> } else { <ReprintCount/> }
  </div>
}

view Captions(frame: Frame) {
  live index = frame.change_index
  live allowed = planning.show.changes[@index].allowed
  live followed = handouts.entries.first_where(entry => entry.dancer == player.followed)
  live is_cut_short =
    player.time == F64(player.total_beats) and @index + 2 < studio.parade.formations.size

  <div class="captions">
    <p class="caption now">
      <b>"{studio.parade.name_at(@index)} → {studio.parade.name_at(@index + 1)}"</b>
      if frame.beat <= @allowed {
        " Beat {frame.beat} of {@allowed}"
      } else {
        <span data-tone="late">
          " {(frame.beat - @allowed).with_noun("beat", "beats")} over its {@allowed}"
        </span>
      }
    </p>
    <button class="small" on.click={player.stop()}>
      <Icon name={icons.paintbrush}/>"Back to painting"
    </button>
  </div>
  <div class="captions below">
    <p class="caption note">
      if @is_cut_short and planning.verdicts[@index + 1] is :planning {
        "The change to {studio.parade.name_at(@index + 2)} is still being planned…"
      } else if @is_cut_short and planning.verdicts[@index + 1] is :stuck {
        <span data-tone="bad">
          "The show stops here, since no route was found for the change to {studio.parade.name_at(@index + 2)}."
        </span>
      } else if @is_cut_short {
        <span data-tone="bad">
          "The show stops here, since the change to {studio.parade.name_at(@index + 2)} has no plan."
        </span>
      } else if @followed is some(entry) {
        "Following dancer {entry.number}, in {entry.costume.name}"
      } else {
        "Press a dancer to follow them"
      }
    </p>
    <FollowField/>
  </div>
}

// The keyboard's way to follow a dancer. Typing the number on their card picks them.
view FollowField() {
  <select aria-label="Dancer to follow" value={player.followed} on.change={player.follow(value)}>
    <option value="">"Nobody"</option>
    for entry in handouts.entries {
      <option value="{entry.dancer}">"{entry.number} · {entry.costume.label}"</option>
    }
  </select>
}
