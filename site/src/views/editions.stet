// Handing the cards out, and what has to be reprinted since.
import icons { Icon }
import widgets/dialog
import ../state/handouts
import ../state/studio

pub view EditionBar() {
  <div class="edition-bar">
    <div class="upkeep" role="status">
      if handouts.upkeep is some(due) {
        <p>{with_numbers(reprint_count(due.reprints), due.reprints)}</p>
        if not due.withdrawn.is_empty() { <p>{with_numbers("Withdrawn", due.withdrawn)}</p> }
        if handouts.is_out_of_numbers {
          <p data-tone="late">"The numbers have run out. Planning afresh starts them again."</p>
        }
      } else if handouts.edition_number is not none {
        <p>{too_soon}</p>
        <p class="hint">"Every change has to be accepted first."</p>
      } else {
        <p class="hint">"Hand the cards out to keep them through later edits."</p>
      }
    </div>
    if handouts.edition_number is not none {
      <button class="ghost" on.click={await plan_afresh()}>"Plan afresh"</button>
    }
    <button disabled={not handouts.can_hand_out} on.click={handouts.hand_out()}>
      <Icon name={icons.stamp}/>"Hand out"
    </button>
  </div>
}

// What the edits have cost so far, for the director to see while painting.
pub view ReprintCount() {
  if handouts.edition_number is not none {
    <p class="reprint-count" role="status">
      if handouts.upkeep is some(due) { "{reprint_count(due.reprints)}." } else { {too_soon} }
    </p>
  }
}

const too_soon = "Can't tell yet what to reprint."

fn reprint_count(numbers: [Int]) -> Text {
  if numbers.is_empty() { return "No cards to reprint" }
  "{numbers.size.with_noun("card", "cards")} to reprint"
}

fn with_numbers(words: Str, numbers: [Int]) -> Text {
  if numbers.is_empty() { return "{words}." }
  "{words}: {numbers.map(number => "No. {number}").join(", ")}."
}

fn plan_afresh() {
  agrees = await dialog.confirm(
    "Plan afresh?",
    detail: "This forgets all editions. Any dancer's number and steps may change, so the cards that people hold may no longer be safe.",
    accept: "Forget all editions",
    is_destructive: true,
  )

  if agrees { studio.forget_editions() }
}
