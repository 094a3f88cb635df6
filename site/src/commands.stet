// The keyboard's shortcuts.
import widgets/shortcuts { Command }
import ./game
import ./rules/workshop { BottleNumber }

pub type Shortcut = bottle(BottleNumber) | pause | book | help

pub const commands: List<Command<Shortcut>> = [
  Command { id: :bottle(0), label: "Use bottle A", keys: "a" },
  Command { id: :bottle(1), label: "Use bottle B", keys: "b" },
  Command { id: :bottle(2), label: "Use bottle C", keys: "c" },
  Command { id: :pause, label: "Pause or resume", keys: "p" },
  Command { id: :book, label: "Open the swatch book", keys: "s" },
  Command { id: :help, label: "How to play", keys: "?" },
]

var listener = shortcuts.Listener()

pub fn handle_key(event: KeyEvent) {
  shortcut = @listener.press(event, commands) else return
  match shortcut {
    :bottle(number) => game.choose_bottle(number)
    :pause => game.toggle_pause()
    :book => game.open(:book)
    :help => game.open(:help)
  }
}
