// The keys that work anywhere on the page.
import widgets/shortcuts { Command, Listener }
import ./studio

type Action = undo | redo | cancel_drag

live commands: List<Command<Action>> = [
  Command { id: Action.undo, label: "Undo", keys: "mod+z" },
  Command { id: Action.redo, label: "Redo", keys: "mod+shift+z" },
  Command { id: Action.cancel_drag, label: "Call off a drag", keys: "escape" },
]

var listener = Listener()

pub fn press(event: KeyEvent) {
  chosen = @listener.press(event, @commands) else return
  match chosen {
    :undo => studio.undo()
    :redo => studio.redo()
    :cancel_drag => studio.cancel_drag()
  }
}
