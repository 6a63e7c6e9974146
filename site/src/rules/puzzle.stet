// A puzzle is a design and the moves that are made on it. Only a fair one can be made.
import ./design { Design }
import ./moves { Move }
import ./pieces { Piece, are_apart, are_on_sheet, carry_all, look_alike }

// One move that went wrong in the player's head. `at` is its position among the moves, from 0.
pub data Slip { at: Int, mistake: Mistake }
pub type Mistake = skipped | other_way

// The moves as someone who made this slip would have followed them.
pub fn Slip.applied_to(self, moves: [Move]) -> List<Move> {
  require 0 <= @at < moves.size
  claim match @mistake {
    :skipped => result == moves[..@at] + moves[@at + 1..]
    :other_way => result == moves[..@at] + [moves[@at].other_way()] + moves[@at + 1..]
  }

  var followed: List<Move> = moves
  match @mistake {
    :skipped => _ = followed.remove(@at)
    :other_way => followed[@at] = moves[@at].other_way()
  }

  followed
}

// Whether making these moves on the design leaves the pieces just as they are in `layout`.
pub fn leads_to(design: Design, moves: [Move], layout: [Piece]) -> Bool {
  look_alike(carry_all(design.pieces, moves, design.side), layout)
}

// Every single slip that would leave the pieces just as they are in `layout`, with skips first.
pub fn slips_leading_to(design: Design, moves: [Move], layout: [Piece]) -> List<Slip> {
  claim every slip in result {
    0 <= slip.at < moves.size and leads_to(design, slip.applied_to(moves), layout)
  }

  claim every slip: Slip {
    if 0 <= slip.at < moves.size and leads_to(design, slip.applied_to(moves), layout) {
      result.has(slip)
    }
  }

  all_slips(moves.size).filter(slip => leads_to(design, slip.applied_to(moves), layout))
}

fn all_slips(move_count: Size) -> List<Slip> {
  claim every slip: Slip { result.has(slip) == (0 <= slip.at < move_count) }

  List.filled_by(move_count, at => Slip { at, mistake: :skipped })
    + List.filled_by(move_count, at => Slip { at, mistake: :other_way })
}

pub type Puzzle {
  pub readonly design: Design,
  pub readonly moves: List<Move>,
  pub readonly solution: List<Piece>,
}
  claim @solution == carry_all(@design.pieces, @moves, @design.side)
  claim are_on_sheet(@solution, @design.side) and are_apart(@solution)
  // Nobody solves it by copying the design.
  claim not look_alike(@design.pieces, @solution)
  // Every move counts. Skipping any one, or making it the other way, gives a wrong answer.
  claim every slip: Slip {
    if 0 <= slip.at < @moves.size { not leads_to(@design, slip.applied_to(@moves), @solution) }
  }

// Returns none if a slip could go unnoticed, or if the pieces end up as they began.
pub fn Puzzle.of(design: Design, moves: [Move]) -> Puzzle? {
  claim if result is some(puzzle) { puzzle.design == design and puzzle.moves == moves }

  // Nothing else is refused.
  claim if result is none {
    leads_to(design, moves, design.pieces)
      or not slips_leading_to(design, moves, carry_all(design.pieces, moves, design.side))
        .is_empty()
  }

  solution = carry_all(design.pieces, moves, design.side)
  if look_alike(design.pieces, solution) { return none }
  if not slips_leading_to(design, moves, solution).is_empty() { return none }
  Puzzle { design, moves, solution }
}
