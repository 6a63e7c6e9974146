// Another go at a puzzle, which leaves out the moves that the player followed.
import ./design { Design }
import ./pieces { carry_all }
import ./puzzle { Puzzle }
import ./slips { Slip }

// `from` is the position of its first move among those of the puzzle that it came from.
pub type Retry { pub readonly from: Size, pub readonly puzzle: Puzzle }

// Starts as late as a fair puzzle can, but not after the slip. With no slip, it's the whole puzzle.
pub fn Retry.of(whole: Puzzle, slip: Slip?) -> Retry {
  require if slip is some(it) { it.is_possible_in(whole.moves) }

  latest = slip?.at else 0
  for from in reverse 1..=latest {
    if rest_of(whole, from) is some(puzzle) { return Retry { from, puzzle } }
  }

  Retry { from: 0, puzzle: whole }
}

// Returns none if what's left, once this many moves have been made, isn't a fair puzzle.
fn rest_of(whole: Puzzle, made: Size) -> Puzzle? {
  require made <= whole.moves.size

  side = whole.design.side
  design = try Design.of(carry_all(whole.design.pieces, whole.moves[..made], side), side)
  Puzzle.of(design, whole.moves[made..])
}
