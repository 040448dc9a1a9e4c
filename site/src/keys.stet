// The keyboard's shortcuts.
import browser
import widgets/shortcuts { Command, Listener, keys_of }
import ./play
import ./rules/grid { Current }

type Order = send(Current) | preview(Current) | undo | restart | hint | lookout | tide(Int)

// The help shows these, and leaves the rest to be guessed from them.
const listed: List<Command<Order>> = [
  Command { id: :send(:left), label: "Current left", keys: "left" },
  Command { id: :send(:up), label: "Current up", keys: "up" },
  Command { id: :send(:down), label: "Current down", keys: "down" },
  Command { id: :send(:right), label: "Current right", keys: "right" },
  Command { id: :preview(:right), label: "Preview, with any arrow", keys: "shift+right" },
  Command { id: :undo, label: "Undo", keys: "z" },
  Command { id: :restart, label: "Restart", keys: "r" },
  Command { id: :hint, label: "Hint", keys: "h" },
  Command { id: :lookout, label: "Lookout", keys: "l" },
]

const unlisted: List<Command<Order>> = [
  Command { id: :preview(:left), label: "Preview left", keys: "shift+left" },
  Command { id: :preview(:up), label: "Preview up", keys: "shift+up" },
  Command { id: :preview(:down), label: "Preview down", keys: "shift+down" },
  Command { id: :undo, label: "Undo", keys: "mod+z" },
]

const tide_digits = ["1", "2", "3", "4", "5", "6", "7", "8", "9"]

const tide_keys: List<Command<Order>> = List.filled_by(tide_digits.size, tide => {
  Command { id: :tide(tide), label: "Press a tide, by its number", keys: tide_digits[tide] }
})

// The first number stands for them all. Escape gives no order, since listen_for_escape hears it.
pub const help_lines: List<Command<Text>> = (listed + tide_keys[..1]).map(help_line)
  + [Command { id: "escape", label: "Drop the pick", keys: "escape" }]

fn help_line(command: Command<Order>) -> Command<Text> {
  Command { id: command.keys, label: command.label, keys: command.keys }
}

var listener = Listener()

pub fn press(event: KeyEvent) {
  // The browser doesn't act on the page's own keys, and Escape is one of them.
  if keys_of(event) == "escape" { event.prevent_default() }
  order = @listener.press(event, listed + unlisted + tide_keys) else return

  // A key that's held a moment too long mustn't spend every tide.
  if event.repeat { return }
  match order {
    :send(current) => play.send(current)
    :preview(current) => play.aim(:shift, current)
    :undo => play.undo()
    :restart => play.restart()
    :hint => play.ask_for_hint()
    :lookout => play.toggle_lookout()
    :tide(index) => play.press_tide(index)
  }
}

// A tooltip takes the Escape that hides it, so this hears the key on its way in, before any element
// does. The Escape that closes a dialog leaves the pick, however long it's held.
pub fn listen_for_escape() {
  window.on_keydown(event => {
    if event.key != "Escape" or event.repeat { return }
    if document.query_selector("dialog[open]") is none { play.drop_pick() }
  }, capture: true)
}

// A preview lasts for as long as Shift is held.
pub fn release(event: KeyEvent) {
  if event.key == "Shift" { play.aim(:shift, none) }
}

// The page won't hear that Shift was let go in another window.
task release_on_leaving {
  loop {
    await Window.wait_for(["blur"])
    play.aim(:shift, none)
  }
}
