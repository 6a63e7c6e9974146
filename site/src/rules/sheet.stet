// A whole sheet of tiles, each of which is followed through every move.
import ./grid { Cell, Facing, Side, Spot, all_cells }
import ./moves { Move, can_be_undone, keeps_cells_apart }
import ./pieces { Piece, carried, carry_all }

// A tile is known by its `home`, the cell that it was first laid in. It starts out facing up.
pub data Tile { home: Cell, spot: Spot, is_turned_over: Bool = false }

pub type Sheet { pub readonly side: Side, pub readonly tiles: List<Tile> }
  // There's one tile from each cell of the design, and it keeps its place in the list.
  claim @tiles.size == @side * @side
  claim every i, tile in @tiles { tile.home == Cell { column: i % @side, row: i / @side } }
  // Each tile lies on a cell of the sheet, and has that cell to itself.
  claim every tile in @tiles { tile.spot.cell.is_on(@side) }
  claim every i, a in @tiles {
    every j, b in @tiles { i == j or a.spot.cell != b.spot.cell }
  }
  // There's no hole.
  claim every cell: Cell {
    if cell.is_on(@side) {
      any tile in @tiles { tile.spot.cell == cell }
    }
  }

pub fn Sheet.new(side: Side) -> Sheet {
  claim result.side == side
  claim every tile in result.tiles {
    tile.spot == Spot { cell: tile.home, facing: :up } and not tile.is_turned_over
  }

  tiles = all_cells(side).map(cell => Tile { home: cell, spot: Spot { cell, facing: :up } })
  prove every cell: Cell {
    if cell.is_on(side) { tiles[cell.row * side + cell.column].spot.cell == cell }
  }

  Sheet { side, tiles }
}

pub fn Sheet.after(self, move: Move) -> Sheet {
  claim result.side == @side
  claim every i, tile in @tiles {
    result.tiles[i].home == tile.home and result.tiles[i].spot == move.carry(tile.spot, @side)
  }

  // Whatever is set into a tile goes with it.
  claim every i, tile in @tiles {
    every laid: Facing {
      result.tiles[i].holds(laid) == move.carry(tile.holds(laid), @side)
    }
  }

  tiles = @tiles.map(tile => tile.after(move, @side))

  // Each cell is filled by the tile that lay where undoing the move leads.
  prove every cell: Cell {
    if cell.is_on(@side) {
      any tile in tiles { tile.spot.cell == cell }
    }
  } by {
    source = move.undoing().carry(Spot { cell, facing: :up }, @side)
    can_be_undone(move.undoing(), Spot { cell, facing: :up }, @side)
    can_be_undone(move, Spot { cell, facing: :up }, @side)
    at = @tiles.find_where(tile => tile.spot.cell == source.cell) else 0
    keeps_cells_apart(move, @tiles[at].spot, source, @side)
    prove tiles[at].spot.cell == cell
  }

  Sheet { side: @side, tiles }
}

pub fn Sheet.after_all(self, moves: [Move]) -> Sheet {
  claim result.side == @side

  // Each move is made once, in order, and each tile keeps its identity.
  claim every i, tile in @tiles {
    result.tiles[i].home == tile.home and result.tiles[i].spot == carried(tile.spot, moves, @side)
  }

  claim every i, tile in @tiles {
    every laid: Facing {
      result.tiles[i].holds(laid) == carried(tile.holds(laid), moves, @side)
    }
  }

  var sheet = self
  for move in moves { sheet = sheet.after(move) }
  sheet
}

fn Tile.after(self, move: Move, side: Side) -> Tile {
  is_flipped = move is :flip(_, _) and move.lifts(@spot.cell, side)
  Tile { home: @home, spot: move.carry(@spot, side), is_turned_over: @is_turned_over != is_flipped }
}

// Where a piece is that was set into this tile, pointing the way `laid`. It goes by the tile alone,
// as a drawing of it does: mirrored if it's turned over, and then rotated.
spec fn Tile.holds(self, laid: Facing) -> Spot {
  own = if @is_turned_over and laid is :left | :right { laid.opposite() } else { laid }
  facing = match @spot.facing {
    :up => own
    :right => own.clockwise()
    :down => own.opposite()
    :left => own.opposite().clockwise()
  }

  Spot { cell: @spot.cell, facing }
}

// The board draws the tiles and the glass apart, and they never come apart. Each piece is on the
// tile that it started on, and points at the same edge of it.
pub proof fn stays_on_its_tile(pieces: [Piece], moves: [Move], side: Side) {
  claim every i, piece in pieces {
    every tile in Sheet(side).after_all(moves).tiles {
      if tile.home == piece.spot.cell {
        carry_all(pieces, moves, side)[i].spot == tile.holds(piece.spot.facing)
      }
    }
  }
}
