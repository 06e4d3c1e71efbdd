// Starting another parade, and keeping one in a file.
import browser
import icons { Icon }
import json
import uploads
import widgets/dialog
import widgets/menus
import widgets/toasts
import ../rules/parade { Parade }
import ../rules/sample
import ../state/studio

// The largest parade takes less than this with every step of its edition and of the show that a
// dropout left, so a file that's bigger is something else.
const max_file_size = 6_000_000

pub view FileMenu() {
  <menus.Popover class="ghost" aria-label="Parade file" popup_label="Files" popup_class="file-menu">
    view label() {
      <Icon name={icons.folder_open}/><span class="wide-only">"File"</span>
    }
    <button class="ghost" on.click={await open(Parade.blank(), "Started a blank parade.")}>
      "New blank parade"
    </button>
    <button class="ghost" on.click={await open(sample.parade(), "Opened the sample.")}>
      "Open the sample"
    </button>
    <uploads.FileButton
      class="ghost"
      accept=".json"
      multiple={false}
      on.files={for file in value { open_file(file) }}
    >
      "Open a file…"
    </uploads.FileButton>
    <button class="ghost" on.click={download()}>"Download this parade"</button>
  </menus.Popover>
}

fn open(parade: Parade, news: Str) {
  menus.close_popover()
  if parade == studio.parade { return toasts.show("That parade is already open.") }
  if studio.has_own_work() {
    agrees = await dialog.confirm(
      "Replace this parade?",
      detail: "The browser keeps only one. To keep this one too, cancel and download it first.",
      accept: "Replace",
      is_destructive: true,
    )

    if not agrees { return }
  }

  studio.replace_parade(parade)
  toasts.show(
    "{news} Undo brings back the last one. It goes back {studio.max_undo_steps} edits at most, and not after you leave or reload."
  )
}

action open_file(file: File) {
  queue if running

  text = if Files.size(file) <= max_file_size { await Files.read_text(file) } else { none }
  if json.try_decode<Parade>(text else "") is some(parade) {
    await open(parade, "Opened the file.")
  } else {
    toasts.show("That file isn't a parade, so nothing was changed.", kind: :error)
  }
}

fn download() {
  menus.close_popover()
  name = if studio.parade.title.is_blank() { "parade" } else { studio.parade.title }
  Files.download(File([json.pretty(json.encode(studio.parade))], "{name}.json"))
}
