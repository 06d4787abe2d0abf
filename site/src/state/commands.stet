// The page's keyboard shortcuts.
import widgets/shortcuts { Command, Listener }
import ../rules/note { Pin }
import ./cursor
import ./player
import ./shelf

pub type Action = step(Int) | play | pin(Pin) | undo | redo

pub const all: List<Command<Action>> = [
  Command { id: Action.step(1), label: "Next note", keys: "right" },
  Command { id: Action.step(-1), label: "Previous note", keys: "left" },
  Command { id: Action.play, label: "Play or pause", keys: "p" },
  Command { id: Action.pin(:edition(:a)), label: "Pin A’s finger", keys: "a" },
  Command { id: Action.pin(:edition(:b)), label: "Pin B’s finger", keys: "b" },
  Command { id: Action.pin(:own(1)), label: "Your own finger 1", keys: "1" },
  Command { id: Action.pin(:own(2)), label: "Your own finger 2", keys: "2" },
  Command { id: Action.pin(:own(3)), label: "Your own finger 3", keys: "3" },
  Command { id: Action.pin(:own(4)), label: "Your own finger 4", keys: "4" },
  Command { id: Action.pin(:own(5)), label: "Your own finger 5", keys: "5" },
  Command { id: Action.pin(:free), label: "Back to the best fit", keys: "0" },
  Command { id: Action.undo, label: "Undo", keys: "mod+z" },
  Command { id: Action.redo, label: "Redo", keys: "mod+shift+z" },
]

var listener = Listener()

pub fn press(key: KeyEvent) {
  action = @listener.press(key, all) else return
  match action {
    :step(notes) => player.step(notes)
    :play => player.toggle_play()
    :pin(pin) => cursor.pin(pin)
    :undo => shelf.undo_change()
    :redo => shelf.redo_change()
  }
}
