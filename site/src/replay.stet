// The see-through replay, once the paper is off.
import ./answer
import ./attention
import ./game
import ./playback
import ./rules/ghosts { Ghosts }
import ./rules/retry { Retry }
import ./rules/slips { Slip }

var chosen: Slip? = none

// The slip that the ghosts make.
pub live slip = game.verdict.slips().first_where(named => @chosen is none or @chosen == named)

pub live retry = Retry.of(game.puzzle, @slip)

pub live has_ghosts = game.stage == :reviewing and game.verdict != :solved

pub live ghosts = if @slip is some(slip) {
  Ghosts.making(slip, game.puzzle)
} else {
  Ghosts.traced_back(answer.pieces, game.puzzle)
}

// Ghosts whose tips weren't turned never leave the real pieces' cells, so they'd be hidden under
// them.
pub live are_ghosts_on_top = @slip?.mistake == :tips

pub live is_rewound = playback.moves_made < game.move_count

pub fn slips_at(at: Int) -> List<Slip> { game.verdict.slips().filter(it => it.at == at) }

pub fn play_all() { play(0, game.move_count) }

pub fn play_move(at: Int) {
  if slips_at(at).first() is some(first) { @chosen = first }
  play(at, at + 1)
}

pub fn play_slip(named: Slip) {
  @chosen = named
  play(named.at, named.end(), is_one_step: true)
}

fn play(from: Int, to: Int, is_one_step: Bool = false) {
  playback.jump_to(F64(from))
  playback.play_to(to, is_one_step: is_one_step)

  // Another replay may have been moving the sheet already, and then nothing else would show it.
  attention.show_bench()
}

task forget_choice {
  run while game.stage != :reviewing

  @chosen = none
}
