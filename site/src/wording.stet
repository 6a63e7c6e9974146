// How the page puts things into words.
import ./rules/grid { Cell, Spot }
import ./rules/pieces { Piece }

pub fn column_name(column: Int) -> Text { "ABCDEF"[column..column + 1] }

pub fn cell_name(cell: Cell) -> Text { "{column_name(cell.column)}{cell.row + 1}" }

pub fn spot_name(spot: Spot) -> Text { "{cell_name(spot.cell)}, pointing {spot.facing.name}" }

pub fn piece_name(piece: Piece) -> Text { "{piece.kind.name} on {spot_name(piece.spot)}" }
