// The keyboard's shortcuts.
import widgets/shortcuts { Command }
import ../drawing/tools { Tool }
import ./display
import ./palette
import ./pins
import ./steps
import ./workbench

type Action = undo | redo | cancel | take_up(Tool)

const always: List<Command<Action>> = [
  Command { id: :undo, label: "Undo", keys: "mod+z" },
  Command { id: :redo, label: "Redo", keys: "mod+shift+z" },
]

const while_comparing: List<Command<Action>> = [
  Command { id: :cancel, label: "Let go of the atom", keys: "escape" },
]

const while_sketching: List<Command<Action>> = palette.groups.flatten().map(choice => {
  Command { id: Action.take_up(choice.tool), label: choice.label, keys: choice.keys }
})

// With no atom to let go of, Escape is left to the browser, which closes a table's filter with it.
live commands = always + match display.mode {
  :sketch => while_sketching
  :compare if pins.can_cancel => while_comparing
  :compare => []
}

var listener = shortcuts.Listener()

pub fn press(event: KeyEvent) {
  match (@listener.press(event, @commands) else return) {
    :undo => steps.undo()
    :redo => steps.redo()
    :cancel => pins.cancel()
    :take_up(tool) => palette.take_up(tool)
  }
}
