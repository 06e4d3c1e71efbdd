// Once a press has closed something, the rest of its double click or tap lands on whatever lay
// behind. Stet drops that only on another control, so this drops it everywhere, as on the grid. It
// does the same after a press on a button that says `data-one-press`.
//
// All of that goes by what the first press hit. Drop out has a check of its own in
// views/dancer_card.stet, because it refuses a second click wherever the first one landed.
import browser
import ./easel

// A second tap comes this soon after the first, and within this many pixels.
const max_gap = 500ms
const max_drift = 32.0

// What the latest press might take away: the open question or menu, or else its own button.
var subject: Element? = none

// Whether this press is to be dropped if it turns out to be a second one, and whether it has.
var is_suspect = false
var is_dropping = false

var recent_tap: (F64, F64)? = none

// It listens at the window, since a menu may close before anything in the page hears the press.
pub fn guard() {
  window.on_pointerdown(event => hear_press(event), capture: true)
  window.on_mousedown(event => hear_count(event), capture: true)

  // A click that's made with the keys has no count.
  window.on_click(event => if @is_dropping and event.detail > 0 { drop(event) }, capture: true)
}

fn hear_press(event: browser.PointerEvent) {
  // A third press goes the way of the second.
  @is_suspect = @is_dropping or (@subject is some(element) and allows_one_press(element))
  @is_dropping = false
  @subject = document.query_selector("dialog[open], [role=dialog], [role=menu]")
    else event.target_element?.closest("button")

  // A finger's presses aren't counted until it lifts, and by then it has painted.
  if event.pointer_type == "mouse" { return }
  is_second = @recent_tap is some((x, y))
    and max((event.client_x - x).abs(), (event.client_y - y).abs()) <= max_drift
  if @is_suspect and is_second { drop(event) } else { remember_tap(event.client_x, event.client_y) }
}

fn allows_one_press(element: Element) -> Bool {
  not element.is_connected or element.has_attribute("data-one-press")
}

action remember_tap(x: F64, y: F64) {
  restart if running

  @recent_tap = (x, y)
  await sleep(max_gap)
  @recent_tap = none
}

// A mouse's count comes just after its press, which may have begun a stroke.
fn hear_count(event: MouseEvent) {
  if not @is_suspect or event.detail < 2 { return }
  easel.cancel()
  drop(event)
}

fn drop(event: Event) {
  @is_dropping = true
  event.stop_propagation()
  event.prevent_default()
}
