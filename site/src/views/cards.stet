// The screen that lists the dancers' cards, and prints them.
import icons { Icon }
import ../rules/card
import ../rules/costume { Costume }
import ../rules/roll { Mark }
import ../state/handouts
import ../state/planning
import ../state/studio
import ./dancer_card { DancerCard }
import ./editions { EditionBar }

type Batch = drafts | newest

pub view Cards() {
  var only_costume: Costume? = none
  var only_number: Int? = none
  var batch: Batch? = none

  live only_mark = mark_of_batch(@batch, handouts.edition_number)
  live ready = card.printable_changes(planning.show)
  live stops_early = @ready < planning.verdicts.size
  live chosen = handouts.entries.filter(entry => {
    (@only_costume is none or @only_costume == entry.costume)
      and (@only_number is none or @only_number == entry.number)
      and (@only_mark is none or @only_mark == entry.mark)
  })

  <EditionBar/>

  // Cards that stopped at a change that's still being planned wouldn't match the finished ones.
  if planning.verdicts.get(@ready) is some(:planning) {
    <p class="empty" role="status">"Planning everyone's steps…"</p>
  } else if @ready == 0 or handouts.entries.is_empty() {
    <div class="empty">
      <h2>"No cards yet"</h2>
      <p>"Cards need some dancers, two formations, and a first change that's accepted."</p>
    </div>
  } else {
    <div class="bar">
      <label>
        "Costume"
        <select value={edit @only_costume}>
          <option value="">"All"</option>
          for costume in Costume.all { <option value={costume.name}>{costume.label}</option> }
        </select>
      </label>
      <label>
        "Dancer number"
        <input inputmode="numeric" placeholder={number_range()} value={edit @only_number}/>
      </label>
      if handouts.edition_number is some(latest) {
        <label class="batch">
          "Cards to print"
          <select value={edit @batch}>
            <option value="">"All"</option>
            <option value="drafts">"Drafts"</option>
            <option value="newest">"New in edition {latest}"</option>
          </select>
        </label>
      }
      <button class="primary" disabled={@chosen.is_empty()} on.click={Window.print()}>
        <Icon name={icons.printer}/>"Print {@chosen.size.with_noun("card", "cards")}"
      </button>
    </div>
    if @stops_early {
      <p class="alert warning" role="status">
        "The cards stop at {studio.parade.name_at(@ready)}, since the change to {studio.parade.name_at(@ready + 1)} isn't accepted yet."
      </p>
    }
    if @chosen.is_empty() { <p class="empty">"No dancer matches."</p> }
    <div class="cards">
      for entry in @chosen {
        <DancerCard entry={entry} change_count={@ready} stops_early={@stops_early}/>
      }
    </div>
  }
}

// With no edition there's no batch to choose, whichever was chosen before.
fn mark_of_batch(batch: Batch?, latest: Int?) -> Mark? {
  number = try latest
  if try batch == :drafts { Mark.draft } else { Mark.edition(number) }
}

fn number_range() -> Text? {
  "{(try handouts.entries.first()).number} to {(try handouts.entries.last()).number}"
}
