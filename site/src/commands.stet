// The keyboard shortcuts, and the help that lists them.
import widgets/shortcuts { Command }
import ./game
import ./leaving
import ./playback
import ./workshop

pub type Action = glue | play | peel | deal | help

pub const all: List<Command<Action>> = [
  Command { id: :glue, label: "Glue on the paper", keys: "g" },
  Command { id: :play, label: "Play or pause the moves", keys: "k" },
  Command { id: :peel, label: "Peel off the paper", keys: "p" },
  Command { id: :deal, label: "Deal another, before or after a round", keys: "n" },
  Command { id: :help, label: "How to play", keys: "?" },
]

var listener = shortcuts.Listener()
pub var shows_help = false

pub fn press(event: KeyEvent) {
  // A dialog keeps its keys to itself, but not one that's pressed while nothing has the focus.
  if leaving.is_asking or workshop.is_asking { return }
  action = @listener.press(event, all) else return
  match (action, game.stage) {
    (:glue, :studying) => game.glue_paper()
    (:play, :watching | :reviewing) => playback.play_or_pause(game.move_count)
    (:peel, :marking) => game.peel()
    (:deal, :studying) if not game.has_looked_again => leaving.choose(game.level)
    (:deal, :reviewing) => leaving.choose(game.level)
    (:help, _) => show_help(true)
    else => {}
  }
}

// No move is made behind the help's back.
pub fn show_help(is_shown: Bool) {
  @shows_help = is_shown
  playback.suspend(is_shown)
}
