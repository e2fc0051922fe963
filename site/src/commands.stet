// The keys that work anywhere on the page.
import widgets/shortcuts { Command, Listener }
import ./studio
import ./transport

type Action = play_or_pause | undo | redo | cancel_drag

pub live all: List<Command<Action>> = [
  Command { id: Action.play_or_pause, label: "Play or pause", keys: "space" },
  Command { id: Action.undo, label: "Undo", keys: "mod+z" },
  Command { id: Action.redo, label: "Redo", keys: "mod+shift+z" },
  Command { id: Action.cancel_drag, label: "Call off a drag", keys: "escape" },
]

var listener = Listener()

pub fn press(event: KeyEvent) {
  if event.key == " " and (event.repeat or is_control_focused()) { return }
  chosen = @listener.press(event, @all) else return
  match chosen {
    :play_or_pause => transport.play_or_pause()
    :undo => studio.undo()
    :redo => studio.redo()
    :cancel_drag => studio.cancel_drag()
  }
}

// Space has to be left for pressing such a control.
fn is_control_focused() -> Bool {
  not Window.find("button:focus, input:focus", "id").is_empty()
}
