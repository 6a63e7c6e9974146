// The replay shows the player's mental picture as ghosts of the pieces, which end on their marks.
import ./grid { Side }
import ./moves { Move }
import ./pieces { Piece, carry_all }
import ./puzzle { Puzzle, Slip }

// There's a step for each real move, which is none where the ghosts sit that move out.
pub type Ghosts { side: Side, start: List<Piece>, steps: List<Move?> }

// Ghosts that start with the real pieces, and part from them at the slip.
pub fn Ghosts.making(slip: Slip, puzzle: Puzzle) -> Ghosts {
  var steps = puzzle.moves.map(move => some(move))
  steps[slip.at] = match slip.mistake {
    :skipped => none
    :other_way => puzzle.moves[slip.at].other_way()
  }

  Ghosts { side: puzzle.design.side, start: puzzle.design.pieces, steps }
}

// When no slip explains an answer, there's no telling where it went wrong. These ghosts make every
// move, from wherever they'd have had to start.
pub fn Ghosts.traced_back(answer: [Piece], puzzle: Puzzle) -> Ghosts {
  side = puzzle.design.side
  start = carry_all(answer, puzzle.moves.reversed().map(move => move.undoing()), side)
  Ghosts { side, start, steps: puzzle.moves.map(move => some(move)) }
}

pub fn Ghosts.step(self, at: Size) -> Move? { @steps[at] }

pub fn Ghosts.after(self, step_count: Size) -> List<Piece> {
  carry_all(@start, @steps[..step_count].filter_map(step => step), @side)
}
