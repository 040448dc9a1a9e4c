// The keyboard's shortcuts.
import browser
import widgets/shortcuts { Command, Listener }
import ./play
import ./rules/grid { Current }

pub type Order =
  | send(Current)
  | preview(Current)
  | undo
  | restart
  | hint
  | lookout
  | tide(Int)
  | drop_pick

// The help shows these, and leaves the rest to be guessed from them.
pub const listed: List<Command<Order>> = [
  Command { id: :send(:left), label: "Current left", keys: "left" },
  Command { id: :send(:up), label: "Current up", keys: "up" },
  Command { id: :send(:down), label: "Current down", keys: "down" },
  Command { id: :send(:right), label: "Current right", keys: "right" },
  Command { id: :preview(:right), label: "Preview, with any arrow", keys: "shift+right" },
  Command { id: :undo, label: "Undo", keys: "z" },
  Command { id: :restart, label: "Restart", keys: "r" },
  Command { id: :hint, label: "Hint", keys: "h" },
  Command { id: :lookout, label: "Lookout", keys: "l" },
  Command { id: :tide(0), label: "Press a tide, by its number", keys: "1" },
  Command { id: :drop_pick, label: "Drop the pick", keys: "escape" },
]

const unlisted: List<Command<Order>> = [
  Command { id: :preview(:left), label: "Preview left", keys: "shift+left" },
  Command { id: :preview(:up), label: "Preview up", keys: "shift+up" },
  Command { id: :preview(:down), label: "Preview down", keys: "shift+down" },
  Command { id: :undo, label: "Undo", keys: "mod+z" },
]

const later_tides: List<Command<Order>> =
  List.filled_by(8, i => Command { id: :tide(i + 1), label: "Press a tide", keys: "{i + 2}" })

var listener = Listener()

pub fn press(event: KeyEvent) {
  order = @listener.press(event, listed + unlisted + later_tides) else return

  // A key that's held a moment too long mustn't spend every tide.
  if event.repeat { return }
  match order {
    :send(current) => play.send(current)
    :preview(current) => play.aim(:shift, current)
    :undo => play.undo()
    :restart => play.restart()
    :hint => play.ask_for_hint()
    :lookout => play.toggle_lookout()
    :tide(index) => play.press_tide(index)
    :drop_pick => {}  // listen_for_escape has heard it already.
  }
}

// A tooltip takes the Escape that hides it, so this hears the key on its way in, before any element
// does. The Escape that closes a dialog leaves the pick, however long it's held.
pub fn listen_for_escape() {
  window.on_keydown(event => {
    if event.key != "Escape" or event.repeat { return }
    if document.query_selector("dialog[open]") is none { play.drop_pick() }
  }, capture: true)
}

// A preview lasts for as long as Shift is held.
pub fn release(event: KeyEvent) {
  if event.key == "Shift" { play.aim(:shift, none) }
}

// The page won't hear that Shift was let go in another window.
task release_on_leaving {
  loop {
    await Window.wait_for(["blur"])
    play.aim(:shift, none)
  }
}
