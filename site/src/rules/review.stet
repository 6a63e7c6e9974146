// What the player is told about their answer, which is the list of pieces that they marked.
import ./design { Symmetry, symmetry_between }
import ./grid { Cell, Facing, Spot }
import ./pieces { Kind, Piece, look_alike }
import ./puzzle { Puzzle }
import ./slips { Mistake, Slip, slips_leading_to }

pub type Verdict =
  | solved
  | slipped(List<Slip>)   // Any one of these slips gives the whole answer.
  | reoriented(Symmetry)  // None does, but the answer is the solution, flipped or turned.
  | unexplained

pub fn Verdict.slips(self) -> List<Slip> {
  if self is :slipped(slips) { slips } else { [] }
}

// The positions of the moves that are blamed for this sort of mistake, and not for another.
pub fn moves_blamed(slips: [Slip], mistake: Mistake) -> List<Int> {
  claim every at: Int { result.has(at) == slips.has(Slip { at, mistake }) }

  slips.filter(slip => slip.mistake == mistake).map(slip => slip.at)
}

pub fn judge(puzzle: Puzzle, answer: [Piece]) -> Verdict {
  claim (result == :solved) == look_alike(puzzle.solution, answer)

  // For a wrong answer, a slip is named when, and only when, making it reproduces the whole answer.
  // A right answer is never told of one.
  claim every slip: Slip {
    result.slips().has(slip)
      == (not look_alike(puzzle.solution, answer)
        and slip.gives(puzzle.design, puzzle.moves, answer))
  }

  // Nobody is told that they slipped when some mark of theirs says otherwise.
  claim every slip in result.slips() {
    every mark in answer { slip.outcome(puzzle.design, puzzle.moves).has(mark) }
  }

  claim if result is :slipped(named) { not named.is_empty() }

  // An answer that no slip explains is called the solution flipped or turned just when it is.
  claim if result is :reoriented(how) { how.matches(puzzle.solution, answer, puzzle.design.side) }
  claim if result == :unexplained {
    every how: Symmetry { not how.matches(puzzle.solution, answer, puzzle.design.side) }
  }

  if look_alike(puzzle.solution, answer) { return :solved }
  slips = slips_leading_to(puzzle.design, puzzle.moves, answer, Mistake.all)
  if not slips.is_empty() { return :slipped(slips) }
  symmetry = symmetry_between(puzzle.solution, answer, puzzle.design.side) else return :unexplained
  :reoriented(symmetry)
}

// How the answer did on one piece of the solution.
pub type Finding =
  | right
  | wrong_way(marked: Facing)
  | wrong_cell(marked: List<Cell>)  // Either of two stray twins could have been meant for it.

pub fn finding_for(piece: Piece, solution: [Piece], answer: [Piece]) -> Finding {
  claim (result == :right) == answer.has(piece)

  // What the player is told that they marked, they did mark.
  claim if result is :wrong_way(facing) {
    answer.has(Piece { ..piece, spot: Spot { ..piece.spot, facing } })
  }

  claim if result is :wrong_cell(cells) {
    not has_on(answer, piece.kind, piece.spot.cell)
      and (every cell: Cell {
        cells.has(cell)
          == (has_on(answer, piece.kind, cell) and not has_on(solution, piece.kind, cell))
      })
  }

  if answer.has(piece) { return :right }
  if answer.first_where(mark => is_on_its_cell(mark, piece)) is some(mark) {
    return :wrong_way(mark.spot.facing)
  }

  strays = answer.filter(mark => {
    mark.kind == piece.kind and not solution.any(other => is_on_its_cell(mark, other))
  })

  :wrong_cell(strays.map(mark => mark.spot.cell))
}

spec fn has_on(pieces: [Piece], kind: Kind, cell: Cell) -> Bool {
  any piece in pieces { piece.kind == kind and piece.spot.cell == cell }
}

fn is_on_its_cell(mark: Piece, piece: Piece) -> Bool {
  mark.kind == piece.kind and mark.spot.cell == piece.spot.cell
}
