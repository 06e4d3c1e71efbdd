// The screen that lists the dancers' cards, and prints them.
import icons { Icon }
import ../rules/card
import ../rules/costume { Costume }
import ../state/planning
import ../state/studio
import ./dancer_card { DancerCard }

pub view Cards() {
  var only_costume: Costume? = none
  var only_number: Int? = none

  live cast = planning.show.cast
  live ready = card.printable_changes(planning.show)
  live is_whole = @ready == planning.verdicts.size
  live chosen = List.filled_by(@cast.size, dancer => dancer).filter(dancer => {
    (@only_costume is none or @only_costume == @cast[dancer].costume)
      and (@only_number is none or @only_number == dancer + 1)
  })

  // Cards that stopped at a change that's still being planned wouldn't match the finished ones.
  if planning.verdicts.get(@ready) is some(:planning) {
    <p class="empty" role="status">"Planning everyone's steps…"</p>
  } else if @ready == 0 or @cast.is_empty() {
    <div class="empty">
      <h2>"No cards yet"</h2>
      <p>"Cards need some dancers, two formations, and a first change that's accepted."</p>
    </div>
  } else {
    <div class="bar">
      <label>
        "Costume"
        <select value={edit @only_costume}>
          <option value="">"All"</option>
          for costume in Costume.all { <option value={costume.name}>{costume.label}</option> }
        </select>
      </label>
      <label>
        "Dancer number"
        <input inputmode="numeric" placeholder="1 to {@cast.size}" value={edit @only_number}/>
      </label>
      <button class="primary" disabled={@chosen.is_empty()} on.click={Window.print()}>
        <Icon name={icons.printer}/>"Print {@chosen.size.with_noun("card", "cards")}"
      </button>
    </div>
    if not @is_whole {
      <p class="alert warning" role="status">
        "The cards stop at {studio.parade.name_at(@ready)}, since the change to {studio.parade.name_at(@ready + 1)} isn't accepted yet."
      </p>
    }
    if @chosen.is_empty() { <p class="empty">"No dancer matches."</p> }
    <div class="cards">
      for dancer in @chosen {
        <DancerCard dancer={dancer} change_count={@ready} is_whole={@is_whole}/>
      }
    </div>
  }
}
