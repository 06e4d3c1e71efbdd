// A short guide, with the keyboard's shortcuts.
import widgets/dialog
import widgets/shortcuts
import ../state/commands

pub view Help() {
  <dialog.Dialog class="help" aria-label="How it works" on.close={commands.set_help(false)}>
    <div class="top">
      <h2>"How it works"</h2>
      <button on.click={commands.set_help(false)}>"Close"</button>
    </div>
    <ol>
      <li>
        <b>"Paint a formation."</b>
        " Pick a costume and drag across the grid. Tap a dancer in that costume to take them away."
      </li>
      <li>
        <b>"Add the next one."</b>
        " It starts as a copy. Move and Arrange keep the counts, which have to match for every costume."
      </li>
      <li>
        <b>"Set the beats between them."</b>
        " Everyone gets a route, with waits where paths cross. A change that needs more time says how much."
      </li>
      <li>
        <b>"Play it, and print the cards."</b>
        " The section marches to the right, starting on the first beat of each change."
      </li>
      <li>
        <b>"Hand them out."</b>
        " Later edits then keep the numbers and routes that they can, and Cards says which to reprint. If someone leaves, press Drop out on their card."
      </li>
    </ol>
    <h3>"Keys"</h3>
    <p>"On the grid, the arrow keys choose a cell, and Enter uses the tool."</p>
    <shortcuts.Sheet class="keys" commands={commands.available}/>
  </dialog.Dialog>
}
