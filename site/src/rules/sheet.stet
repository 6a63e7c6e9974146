// A whole sheet of tiles, each of which is followed through every move.
import ./grid { Cell, Side, Spot, all_cells }
import ./moves { Move }

// A tile is known by its `home`, the cell that it was first laid in. It starts out facing up.
pub data Tile { home: Cell, spot: Spot, is_turned_over: Bool = false }

pub type Sheet { pub readonly side: Side, pub readonly tiles: List<Tile> }
  // There's one tile from each cell of the design, and it keeps its place in the list.
  claim @tiles.size == @side * @side
  claim every i, tile in @tiles { tile.home == Cell { column: i % @side, row: i / @side } }
  // Each tile lies on a cell of the sheet, and has that cell to itself. With as many tiles as
  // cells, that leaves no hole.
  claim every tile in @tiles { tile.spot.cell.is_on(@side) }
  claim every i, a in @tiles {
    every j, b in @tiles { i == j or a.spot.cell != b.spot.cell }
  }

pub fn Sheet.new(side: Side) -> Sheet {
  claim result.side == side
  claim every tile in result.tiles { tile.spot == Spot { cell: tile.home, facing: :up } }

  tiles = all_cells(side).map(cell => Tile { home: cell, spot: Spot { cell, facing: :up } })
  Sheet { side, tiles }
}

pub fn Sheet.after(self, move: Move) -> Sheet {
  claim result.side == @side
  claim every i, tile in @tiles {
    result.tiles[i].home == tile.home and result.tiles[i].spot == move.carry(tile.spot, @side)
  }

  Sheet { side: @side, tiles: @tiles.map(tile => tile.after(move, @side)) }
}

pub fn Sheet.after_all(self, moves: [Move]) -> Sheet {
  var sheet = self
  for move in moves { sheet = sheet.after(move) }
  sheet
}

fn Tile.after(self, move: Move, side: Side) -> Tile {
  is_flipped = move is :flip(_, _) and move.lifts(@spot.cell, side)
  Tile { home: @home, spot: move.carry(@spot, side), is_turned_over: @is_turned_over != is_flipped }
}
