// Where things go in the board's drawings, which are all `board_size` units square.
import ../rules/grid { Cell, Side, Spot }
import ../rules/sheet { Tile }

pub const board_size = 240

pub fn cell_size(side: Side) -> Int { board_size / side }

// Tiles and pieces are drawn around the origin, pointing up. This puts one on its spot.
pub fn placement(spot: Spot, side: Side) -> Text {
  "translate({center(spot.cell.column, side)} {center(spot.cell.row, side)}) rotate({spot.facing.degrees})"
}

pub fn tile_placement(tile: Tile, side: Side) -> Text {
  placement(tile.spot, side) + if tile.is_turned_over { " scale(-1 1)" } else { "" }
}

fn center(position: Int, side: Side) -> Int { position * cell_size(side) + cell_size(side) / 2 }
