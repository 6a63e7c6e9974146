// The colored pieces that the player follows.
import ./grid { Side, Spot }
import ./moves { Move, can_be_undone }

pub type Kind = fish | bird | leaf | bee

// Two pieces of one kind look alike, so nothing tells them apart but their spots.
pub data Piece { kind: Kind, spot: Spot }

pub fn Piece.after(self, move: Move, side: Side) -> Piece {
  Piece { kind: @kind, spot: move.carry(@spot, side) }
}

pub fn Piece.after_all(self, moves: [Move], side: Side) -> Piece {
  claim result.kind == @kind and result.spot == carried(@spot, moves, side)

  var spot = @spot
  for move in moves { spot = move.carry(spot, side) }

  Piece { kind: @kind, spot }
}

// Each move is made once, in order.
pub spec fn carried(spot: Spot, moves: [Move], side: Side) -> Spot {
  last = moves.last() else return spot
  last.carry(carried(spot, moves[..moves.size - 1], side), side)
}

// However many moves are made, no piece leaves the sheet, and no two come to share a cell.
pub proof fn pieces_stay_apart(a: Spot, b: Spot, moves: [Move], side: Side) {
  claim carried(a, moves, side).cell.is_on(side) == a.cell.is_on(side)
  claim (carried(a, moves, side).cell == carried(b, moves, side).cell) == (a.cell == b.cell)

  if moves.size > 0 { pieces_stay_apart(a, b, moves[..moves.size - 1], side) }
}

// Stopping partway, and going on from there, leads to the same spot.
pub proof fn can_be_resumed(spot: Spot, moves: [Move], made: Int, side: Side) {
  require 0 <= made <= moves.size
  claim carried(carried(spot, moves[..made], side), moves[made..], side)
    == carried(spot, moves, side)

  if made < moves.size { can_be_resumed(spot, moves[..moves.size - 1], made, side) }
}

// Undoing the moves, last first, finds the spot from which they lead to this one.
pub proof fn can_all_be_undone(spot: Spot, moves: [Move], undoing: [Move], side: Side) {
  require undoing.size == moves.size
  require every i, move in undoing { move == moves[moves.size - 1 - i].undoing() }
  claim carried(carried(spot, undoing, side), moves, side) == spot

  if moves.size > 0 {
    (later, undoing_later) = (moves[1..], undoing[..moves.size - 1])
    can_all_be_undone(spot, later, undoing_later, side)

    // The first move is undone last, so those two meet and cancel.
    can_be_undone(moves[0], carried(spot, undoing_later, side), side)
    makes_the_first_move_first(carried(spot, undoing, side), moves, side)
  }
}

proof fn makes_the_first_move_first(spot: Spot, moves: [Move], side: Side) {
  require moves.size > 0
  claim carried(spot, moves, side) == carried(moves[0].carry(spot, side), moves[1..], side)

  if moves.size > 1 {
    makes_the_first_move_first(spot, moves[..moves.size - 1], side)
  }
}

// Where the pieces are once all the moves have been made.
pub fn carry_all(pieces: [Piece], moves: [Move], side: Side) -> List<Piece> {
  claim result.size == pieces.size
  claim every i, piece in pieces {
    result[i].kind == piece.kind and result[i].spot == carried(piece.spot, moves, side)
  }

  claim if are_on_sheet(pieces, side) { are_on_sheet(result, side) }
  claim if are_apart(pieces) { are_apart(result) }

  prove every a in pieces {
    every b in pieces {
      carried(a.spot, moves, side).cell.is_on(side) == a.spot.cell.is_on(side)
        and (carried(a.spot, moves, side).cell == carried(b.spot, moves, side).cell)
          == (a.spot.cell == b.spot.cell)
    }
  } by {
    pieces_stay_apart(a.spot, b.spot, moves, side)
  }

  pieces.map(piece => piece.after_all(moves, side))
}

pub spec fn are_on_sheet(pieces: [Piece], side: Side) -> Bool {
  every piece in pieces { piece.spot.cell.is_on(side) }
}

pub spec fn are_apart(pieces: [Piece]) -> Bool {
  every i, piece in pieces {
    every other in pieces[..i] { other.spot.cell != piece.spot.cell }
  }
}

// Whether two layouts show the same kinds in the same cells, pointing the same ways.
pub fn look_alike(these: [Piece], those: [Piece]) -> Bool {
  claim result
    == ((every piece in these { those.has(piece) }) and (every piece in those { these.has(piece) }))

  these.all(piece => those.has(piece)) and those.all(piece => these.has(piece))
}
