// The keyboard's shortcuts. One list feeds both the keys and the help.
import widgets/shortcuts { Command }

pub type Order = send | hint | undo | redo | help

pub const all: List<Command<Order>> = [
  Command { id: :send, label: "Send the procession", keys: "p" },
  Command { id: :hint, label: "Get a hint", keys: "h" },
  Command { id: :undo, label: "Undo", keys: "mod+z" },
  Command { id: :redo, label: "Redo", keys: "mod+shift+z" },
  Command { id: :help, label: "How to play", keys: "?" },
]
