// The colored pieces that the player follows.
import ./grid { Side, Spot }
import ./moves { Move }

pub type Kind = fish | bird | leaf | bee

// Two pieces of one kind look alike, so nothing tells them apart but their spots.
pub data Piece { kind: Kind, spot: Spot }

pub fn Piece.after(self, move: Move, side: Side) -> Piece {
  Piece { kind: @kind, spot: move.carry(@spot, side) }
}

pub fn Piece.after_all(self, moves: [Move], side: Side) -> Piece {
  claim result.kind == @kind

  var spot = @spot
  for move in moves { spot = move.carry(spot, side) }
  Piece { kind: @kind, spot }
}

// Where the pieces are once all the moves have been made.
pub fn carry_all(pieces: [Piece], moves: [Move], side: Side) -> List<Piece> {
  pieces.map(piece => piece.after_all(moves, side))
}

// Whether two layouts show the same kinds in the same cells, pointing the same ways.
pub fn look_alike(these: [Piece], those: [Piece]) -> Bool {
  claim result
    == ((every piece in these { those.has(piece) }) and (every piece in those { these.has(piece) }))

  these.all(piece => those.has(piece)) and those.all(piece => these.has(piece))
}
