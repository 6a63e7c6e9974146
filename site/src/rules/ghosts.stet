// The replay shows the player's mental picture as ghosts of the pieces, which end on their marks.
import ./grid { Side }
import ./pieces { Piece, can_all_be_undone, carried, carry_all, look_alike }
import ./puzzle { Puzzle }
import ./review { judge }
import ./slips { Slip, Step, follow, followed, follows_rightly, slips_as_named }

// There's a step for each real move.
pub type Ghosts { side: Side, start: List<Piece>, steps: List<Step> }

// Ghosts that start with the real pieces, and part from them at the slip.
pub fn Ghosts.making(slip: Slip, puzzle: Puzzle) -> Ghosts {
  require slip.is_possible_in(puzzle.moves)
  claim result.steps.size == puzzle.moves.size

  // They keep up with the real pieces until the slip, and end where the slip leads.
  claim every made in 0..=slip.at {
    result.after(made) == carry_all(puzzle.design.pieces, puzzle.moves[..made], puzzle.design.side)
  }

  claim result.after(puzzle.moves.size) == slip.outcome(puzzle.design, puzzle.moves)

  (side, steps) = (puzzle.design.side, slip.applied_to(puzzle.moves))
  prove every made in 0..=slip.at {
    every piece in puzzle.design.pieces {
      followed(piece.spot, steps[..made], side) == carried(piece.spot, puzzle.moves[..made], side)
    }
  } by {
    // Until the slip, the steps are the real moves.
    follows_rightly(piece.spot, steps, puzzle.moves, 0, made, side)
  }

  proof slips_as_named(slip, puzzle.design, puzzle.moves)
  Ghosts { side, start: puzzle.design.pieces, steps }
}

// When no slip explains an answer, there's no telling where it went wrong. These ghosts make every
// move, from wherever they'd have had to start.
pub fn Ghosts.traced_back(answer: [Piece], puzzle: Puzzle) -> Ghosts {
  claim result.steps == puzzle.moves.map(move => Step.make(move))
  claim result.after(puzzle.moves.size) == answer

  side = puzzle.design.side
  undoing = puzzle.moves.reversed().map(move => move.undoing())
  start = carry_all(answer, undoing, side)
  prove every piece in answer {
    carried(carried(piece.spot, undoing, side), puzzle.moves, side) == piece.spot
  } by {
    can_all_be_undone(piece.spot, puzzle.moves, undoing, side)
  }

  steps = puzzle.moves.map(move => Step.make(move))
  prove every piece in start {
    followed(piece.spot, steps, side) == carried(piece.spot, puzzle.moves, side)
  } by {
    follows_rightly(piece.spot, steps, puzzle.moves, 0, steps.size, side)
  }

  Ghosts { side, start, steps }
}

pub fn Ghosts.step(self, at: Size) -> Step {
  require at < @steps.size
  claim never panics

  @steps[at]
}

pub fn Ghosts.after(self, step_count: Size) -> List<Piece> {
  require step_count <= @steps.size
  claim never panics

  follow(@start, @steps[..step_count], @side)
}

// Whichever of the named slips the ghosts make, they end on the player's marks.
pub proof fn end_on_the_marks(puzzle: Puzzle, answer: [Piece], slip: Slip) {
  require judge(puzzle, answer).slips().has(slip)
  claim look_alike(Ghosts.making(slip, puzzle).after(puzzle.moves.size), answer)
}

// The step that's animated is the one that takes the ghosts to where they're next drawn.
pub proof fn step_leads_on(ghosts: Ghosts, at: Size) {
  require at < ghosts.steps.size
  claim ghosts.after(at + 1) == ghosts.after(at)
    .map(piece => Piece { ..piece, spot: ghosts.step(at).carry(piece.spot, ghosts.side) })
}
