import ./grid { Cell, Facing, Spot }
import ./pieces { Kind, Piece }

// A cell by the name that the page gives it, such as "B3".
pub fn cell(name: Str) -> Cell { Cell { column: Int(name[0] - 'A'), row: Int(name[1] - '1') } }

pub fn spot(name: Str, facing: Facing) -> Spot { Spot { cell: cell(name), facing } }

pub fn piece(kind: Kind, name: Str, facing: Facing) -> Piece {
  Piece { kind, spot: spot(name, facing) }
}
