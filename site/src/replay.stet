// The see-through replay, once the paper is off.
import ./game
import ./playback
import ./rules/ghosts { Ghosts }
import ./rules/slips { Slip }

// The move that the player last asked to see. If it has a slip, that's the one the ghosts make.
var chosen_move = 0

pub live slip = if slip_at(@chosen_move) is some(chosen) {
  some(chosen)
} else {
  game.verdict.slips().first()
}

pub live has_ghosts = game.stage == :reviewing and game.verdict != :solved

pub live ghosts = if @slip is some(slip) {
  Ghosts.making(slip, game.puzzle)
} else {
  Ghosts.traced_back(game.answer, game.puzzle)
}

pub live is_rewound = playback.moves_made < game.move_count

pub fn slip_at(at: Int) -> Slip? { game.verdict.slips().first_where(it => it.at == at) }

pub fn play_all() { play(0, game.move_count) }

pub fn play_move(at: Int) {
  if slip_at(at) is not none { @chosen_move = at }
  play(at, at + 1)
}

fn play(from: Int, to: Int) {
  playback.jump_to(F64(from))
  playback.play_to(to)
  Window.scroll_into_view("bench")
}

task forget_choice {
  run while game.stage != :reviewing

  @chosen_move = 0
}
