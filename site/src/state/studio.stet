// The parade that's open, its history, and which of its formations is being looked at.
import browser
import router
import storage
import extra/sortable
import extra/undo
import widgets/toasts
import ../rules/change { Beats }
import ../rules/dropout
import ../rules/edition { Edition }
import ../rules/parade { Parade, Tempo }
import ../rules/picture { Picture }
import ../rules/rhythm { MarchGap, Pace }
import ../rules/sample
import ../rules/show { Show }

// Undo goes back to the formation that was changed, so that what it did can be seen.
data Version { parade: Parade, selected_id: Int }

pub const max_undo_steps = 200

var history = undo.History<Version>.new(max_steps: max_undo_steps)
var selected_id = 0

// Earlier versions of the page saved the parade here. It stands in until the next edit.
live saved_earlier = storage.slot("parade", sample.parade())

// Only :unsent outlasts a killed browser. Undo would erase what another tab has done.
live saved =
  storage.slot("parade", @saved_earlier.value, area: :unsent, on.outside_change: @history.clear())

pub live parade = @saved.value
pub live index = @parade.index_of(@selected_id) else 0
pub live formation = @parade.formations[@index]
pub live can_undo = @history.can_undo()
pub live can_redo = @history.can_redo()

fn version() -> Version { Version { parade: @parade, selected_id: @formation.id } }

// Makes one step that can be undone, unless it changes nothing. It's private so that other files
// can only write over the whole parade by `replace_parade`, which app.stet has a claim about.
fn change(make_change: fn(edit Parade)) {
  var changed = copy @parade
  make_change(edit changed)
  if changed == @parade { return }
  @history.record(version())
  @saved.set(changed)
}

pub fn set_title(title: Str) { change(it => it.title = title.trim()) }

pub fn set_pace(pace: Pace) { change(it => it.rhythm.pace = pace) }

pub fn set_march_gap(gap: MarchGap) { change(it => it.rhythm.march_gap = gap) }

pub fn set_tempo(tempo: Tempo) { change(it => it.tempo = tempo) }

pub fn set_picture(picture: Picture) {
  at = @index
  change(it => it.formations[at].picture = picture)
}

pub fn set_edition(edition: Edition) { change(it => it.edition = edition) }

pub fn forget_editions() { change(it => it.edition = none) }

pub fn drop_out(show: Show, dancer: Size) { change(it => it = dropout.without(it, show, dancer)) }

pub fn step_back() {
  var current = version()
  if @history.undo(edit current) { restore(current) }
}

pub fn step_forward() {
  var current = version()
  if @history.redo(edit current) { restore(current) }
}

fn restore(earlier: Version) {
  @saved.set(earlier.parade)
  @selected_id = earlier.selected_id
}

pub fn select(id: Int) { @selected_id = id }

pub fn rename(name: Str) {
  at = @index
  change(it => it.formations[at].name = name.trim())
}

pub fn set_beats(beats: Beats) {
  at = @index
  change(it => it.formations[at].beats = beats)
}

pub fn add_formation() {
  at = @index
  change(it => it.add_after(at))
  if @parade.formations.get(at + 1) is some(added) { select(added.id) }
}

pub fn remove_formation() {
  at = @index
  change(it => it.remove(at))
  select(@parade.formations[max(at - 1, 0)].id)
}

pub fn reorder(move: sortable.Move<Int>) {
  // The first formation is selected by default, and shouldn't lose that by being moved.
  select(@formation.id)
  change(it => {
    var formations = copy it.formations
    move.apply(edit formations, formation => formation.id)
    it.formations = formations
  })
}

// The sample and the blank parade can always be opened again.
pub fn has_own_work() -> Bool { @parade != sample.parade() and @parade != Parade.blank() }

pub fn replace_parade(other: Parade) {
  change(it => it = other)
  select(other.formations[0].id)
}

// A field is saved by its `change`, which the browser doesn't send when the page goes away. A phone
// may discard a hidden tab without a `pagehide`.
task save_typing_on_leaving {
  loop {
    await Window.wait_for(["pagehide", "visibilitychange"])
    if document.active_element?.as<HTMLInputElement>() is some(field) and field.type == "text" {
      _ = await field.dispatch_event(Event("change", bubbles: true))
    }
  }
}

task guard_unsaved_work {
  run while @saved.has_failed

  await router.ask_before_leaving("This parade couldn't be saved. Leave without downloading it?")
}

task warn_of_damage {
  run while @saved.is_unreadable or (@saved.found is none and @saved_earlier.is_unreadable)

  shown = if @saved_earlier.found is none { "the sample" } else { "an older one" }
  toasts.show("Your saved parade couldn't be read, so this is {shown}.", kind: :error, duration: 0s)
}
