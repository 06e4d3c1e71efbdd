// The keyboard's shortcuts.
import widgets/shortcuts { Command }
import ../rules/costume { Costume }
import ../rules/stroke { Tool }
import ./easel
import ./player
import ./screens
import ./studio

pub type Action = play | choose(Tool) | routes | previous | next | undo | redo | help

const anywhere: List<Command<Action>> = [
  Command { id: :undo, label: "Undo", keys: "mod+z" },
  Command { id: :redo, label: "Redo", keys: "mod+shift+z" },
  Command { id: :help, label: "Help", keys: "?" },
]

const on_the_avenue: List<Command<Action>> = [
  Command { id: :play, label: "Play or pause", keys: "p" },
  Command { id: :routes, label: "Show routes", keys: "r" },
  Command { id: :previous, label: "Previous formation", keys: "," },
  Command { id: :next, label: "Next formation", keys: "." },
  Command { id: :choose(:mover), label: "Move", keys: "m" },
  Command { id: :choose(:eraser), label: "Erase", keys: "e" },
]

const brushes: List<Command<Action>> = Costume.all.map(costume => Command {
  id: Action.choose(:brush(costume)),
  label: "Paint {costume.name}",
  keys: "{Int(costume) + 1}",
})

pub live available = if screens.current == :avenue {
  on_the_avenue + brushes + anywhere
} else {
  anywhere
}

pub var shows_help = false

var listener = shortcuts.Listener()

pub fn set_help(is_shown: Bool) { @shows_help = is_shown }

pub fn press(key: KeyEvent) {
  pressed = @listener.press(key, @available) else return
  match pressed {
    :play => player.toggle()
    :choose(tool) => easel.choose(tool)
    :routes => player.toggle_routes()
    :previous => go_to(studio.index - 1)
    :next => go_to(studio.index + 1)
    :undo => studio.step_back()
    :redo => studio.step_forward()
    :help => set_help(true)
  }
}

fn go_to(index: Int) {
  formation = studio.parade.formations.get(index) else return
  player.stop()
  studio.select(formation.id)
}
