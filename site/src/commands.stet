// The keyboard shortcuts.
import widgets/shortcuts { Command }
import ./game
import ./leaving
import ./playback
import ./waiting

pub type Action = glue | play | peel | deal | help

pub const all: List<Command<Action>> = [
  Command { id: :glue, label: "Glue on the paper", keys: "g" },
  Command { id: :play, label: "Play or pause the moves", keys: "k" },
  Command { id: :peel, label: "Peel off the paper", keys: "p" },
  Command { id: :deal, label: "Deal another, before or after a round", keys: "n" },
  Command { id: :help, label: "How to play", keys: "?" },
]

var listener = shortcuts.Listener()

pub fn press(event: KeyEvent) {
  if waiting.holds_shortcuts { return }
  action = @listener.press(event, all) else return
  match (action, game.stage) {
    (:glue, :studying) => game.glue_paper()
    (:play, :watching | :reviewing) => playback.play_or_pause(game.move_count)
    (:peel, :marking) => game.peel()
    (:deal, :studying) if not game.has_looked_again => leaving.choose(game.level)
    (:deal, :reviewing) => leaving.choose(game.level)
    (:help, _) => waiting.show_help(true)
    else => {}
  }
}
