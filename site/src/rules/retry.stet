// Another go at a puzzle, which leaves out the moves that the player followed.
import ./design { Design, Symmetry }
import ./pieces { can_be_resumed, carried, carry_all, look_alike }
import ./puzzle { Puzzle }
import ./slips { Slip, slips_alike_when_resumed }

// `from` is the position of its first move among those of the puzzle that it came from.
pub type Retry { pub readonly from: Size, pub readonly puzzle: Puzzle }

// Starts as late as a fair puzzle can, but not after the slip. With no slip, it's the whole puzzle.
pub fn Retry.of(whole: Puzzle, slip: Slip?) -> Retry {
  require if slip is some(it) { it.is_possible_in(whole.moves) }
  claim result.puzzle.solution == whole.solution

  // The player is never let off the move that they slipped in, or left with nothing to watch.
  claim result.from <= (slip?.at else 0)
  claim not result.puzzle.moves.is_empty()
  claim is_rest_of(whole, result.from, result.puzzle)

  // Nor do they sit through a move that could have been left out.
  claim every later in result.from + 1..=(slip?.at else 0) { is_unfair_start(whole, later) }

  latest = slip?.at else 0
  for from in reverse 1..=latest {
    if rest_of(whole, from) is some(puzzle) { return Retry { from, puzzle } }
  }

  Retry { from: 0, puzzle: whole }
}

// Returns none if what's left, once this many moves have been made, isn't a fair puzzle.
fn rest_of(whole: Puzzle, made: Size) -> Puzzle? {
  require made <= whole.moves.size
  claim (result is none) == is_unfair_start(whole, made)
  claim if result is some(rest) {
    is_rest_of(whole, made, rest) and rest.solution == whole.solution
  }

  side = whole.design.side
  design = try Design.of(carry_all(whole.design.pieces, whole.moves[..made], side), side)
  prove every piece in whole.design.pieces {
    carried(carried(piece.spot, whole.moves[..made], side), whole.moves[made..], side)
      == carried(piece.spot, whole.moves, side)
  } by {
    // The rest of the moves take each piece on to where all of them would have.
    can_be_resumed(piece.spot, whole.moves, made, side)
  }

  prove carry_all(design.pieces, whole.moves[made..], side) == whole.solution

  // Every move that's left still counts, as it did in the whole puzzle.
  prove every slip: Slip {
    if slip.mistake is :skipped | :other_way {
      not slip.gives(design, whole.moves[made..], whole.solution)
    }
  } by {
    if slip.is_possible_in(whole.moves[made..]) {
      slips_alike_when_resumed(slip, whole.design, whole.moves, made, design)
    }
  }

  Puzzle.of(design, whole.moves[made..])
}

// Whether `rest` starts as the pieces lay once this many moves were made, and has all the others.
spec fn is_rest_of(whole: Puzzle, made: Size, rest: Puzzle) -> Bool {
  made <= whole.moves.size
    and rest.design.side == whole.design.side
    and rest.design.pieces == carry_all(whole.design.pieces, whole.moves[..made], whole.design.side)
    and rest.moves == whole.moves[made..]
}

// From here, a wrong flip could be hidden, or the puzzle could be solved by copying its start.
spec fn is_unfair_start(whole: Puzzle, made: Size) -> Bool {
  require made <= whole.moves.size

  pieces = carry_all(whole.design.pieces, whole.moves[..made], whole.design.side)
  look_alike(pieces, whole.solution)
    or (any symmetry: Symmetry { symmetry.matches(pieces, pieces, whole.design.side) })
}
