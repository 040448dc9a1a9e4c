// The keyboard's shortcuts.
import widgets/shortcuts { Command, Listener }
import ./play
import ./rules/grid { Current }

pub type Order = send(Current) | preview(Current) | undo | restart

const commands: List<Command<Order>> = [
  Command { id: :send(:left), label: "Send the current left", keys: "left" },
  Command { id: :send(:up), label: "Send the current up", keys: "up" },
  Command { id: :send(:down), label: "Send the current down", keys: "down" },
  Command { id: :send(:right), label: "Send the current right", keys: "right" },
  Command { id: :preview(:left), label: "Preview left", keys: "shift+left" },
  Command { id: :preview(:up), label: "Preview up", keys: "shift+up" },
  Command { id: :preview(:down), label: "Preview down", keys: "shift+down" },
  Command { id: :preview(:right), label: "Preview right", keys: "shift+right" },
  Command { id: :undo, label: "Undo", keys: "z" },
  Command { id: :undo, label: "Undo", keys: "mod+z" },
  Command { id: :restart, label: "Restart", keys: "r" },
]

var listener = Listener()

pub fn press(event: KeyEvent) {
  order = @listener.press(event, commands) else return

  // A key that's held a moment too long mustn't spend every tide.
  if event.repeat { return }
  match order {
    :send(current) => play.send(current)
    :preview(current) => play.aim_at(current)
    :undo => play.undo()
    :restart => play.restart()
  }
}

// A preview lasts for as long as Shift is held.
pub fn release(event: KeyEvent) {
  if event.key == "Shift" { play.aim_at(none) }
}
