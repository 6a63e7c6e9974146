// A puzzle is a design and the moves that are made on it. Only a fair one can be made.
import ./design { Design }
import ./moves { Move }
import ./pieces { Piece, are_apart, are_on_sheet, carry_all, look_alike }
import ./slips { Slip, slips_leading_to }

pub type Puzzle {
  pub readonly design: Design,
  pub readonly moves: List<Move>,
  pub readonly solution: List<Piece>,
}
  claim @solution == carry_all(@design.pieces, @moves, @design.side)
  claim are_on_sheet(@solution, @design.side) and are_apart(@solution)
  // Nobody solves it by copying the design.
  claim not look_alike(@design.pieces, @solution)
  // Every move counts. Skipping any one, or making it the other way, gives a wrong answer.
  claim every slip: Slip {
    if slip.mistake is :skipped | :other_way { not slip.gives(@design, @moves, @solution) }
  }

// Returns none if a move could be skipped or made the other way unnoticed, or if the pieces end up
// as they began.
pub fn Puzzle.of(design: Design, moves: [Move]) -> Puzzle? {
  claim if result is some(puzzle) { puzzle.design == design and puzzle.moves == moves }

  // Nothing else is refused.
  spec landed = carry_all(design.pieces, moves, design.side)
  claim if result is none {
    look_alike(landed, design.pieces)
      or (any slip: Slip {
        slip.mistake is :skipped | :other_way and slip.gives(design, moves, landed)
      })
  }

  solution = carry_all(design.pieces, moves, design.side)
  if look_alike(design.pieces, solution) { return none }
  if not slips_leading_to(design, moves, solution, [:skipped, :other_way]).is_empty() {
    return none
  }

  Puzzle { design, moves, solution }
}
