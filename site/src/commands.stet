// The keyboard's commands, which the help sheet lists too.
import widgets/shortcuts { Command }
import ./rules/poles { Move }

pub type Request = predict(Move) | order(Move) | help

pub const commands: List<Command<Request>> = [
  Command { id: :predict(:raise), label: "Predict that they raise", keys: "1" },
  Command { id: :predict(:hold), label: "Predict that they hold", keys: "2" },
  Command { id: :predict(:lower), label: "Predict that they lower", keys: "3" },
  Command { id: :order(:raise), label: "Raise ours", keys: "r" },
  Command { id: :order(:hold), label: "Hold ours", keys: "h" },
  Command { id: :order(:lower), label: "Lower ours", keys: "l" },
  Command { id: :help, label: "Show these rules", keys: "?" },
]

// Whether this is one of the keys that predict or order, as a capital or not.
pub fn is_for_playing(key: KeyEvent) -> Bool {
  pressed = shortcuts.keys_of(KeyEvent { ..key, shift: false })
  commands.any(command => command.id != :help and pressed == command.keys)
}
