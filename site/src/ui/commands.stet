// The keyboard's shortcuts.
import widgets/shortcuts { Command }
import ./pins
import ./workbench

type Action = undo | redo | cancel

const commands: List<Command<Action>> = [
  Command { id: :undo, label: "Undo", keys: "mod+z" },
  Command { id: :redo, label: "Redo", keys: "mod+shift+z" },
  Command { id: :cancel, label: "Let go of the atom", keys: "escape" },
]

var listener = shortcuts.Listener()

pub fn press(event: KeyEvent) {
  match (@listener.press(event, commands) else return) {
    :undo => workbench.undo()
    :redo => workbench.redo()
    :cancel => pins.cancel()
  }
}
