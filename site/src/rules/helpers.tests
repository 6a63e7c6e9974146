import ./design { Design }
import ./grid { Cell, Facing, Spot }
import ./moves { Move }
import ./pieces { Kind, Piece }
import ./puzzle { Puzzle }

// A cell by the name that the page gives it, such as "B3".
pub fn cell(name: Str) -> Cell { Cell { column: Int(name[0] - 'A'), row: Int(name[1] - '1') } }

pub fn spot(name: Str, facing: Facing) -> Spot { Spot { cell: cell(name), facing } }

pub fn piece(kind: Kind, name: Str, facing: Facing) -> Piece {
  Piece { kind, spot: spot(name, facing) }
}

pub const mirror = Move.flip(:whole, :left_right)
pub const topple = Move.flip(:whole, :top_bottom)
pub const turn = Move.turn(:whole, :clockwise)

// A puzzle on a sheet of 4 by 4.
pub fn puzzle_of(pieces: [Piece], moves: [Move]) -> Puzzle {
  design = Design.of(pieces, 4) else panic("the design was rejected")
  Puzzle.of(design, moves) else panic("the puzzle is unfair")
}
