// A design says where the pieces start. One that has a symmetry can't be made.
import ./grid { Area, Side, Spot, Vector }
import ./moves { Move, Way }
import ./pieces { Piece, are_apart, are_on_sheet, carried, carry_all, look_alike }

// The seven ways to put a square back in its place, other than as it was.
pub table Symmetry | label: Str {
  left_right       | "flipped left to right"
  top_bottom       | "flipped top to bottom"
  falling_diagonal | "flipped over the diagonal from the top left"
  rising_diagonal  | "flipped over the diagonal from the bottom left"
  half_turn        | "given half a turn"
  clockwise        | "turned clockwise"
  counterclockwise | "turned counterclockwise"
}

// What each name means in plain geometry. The code goes by the moves instead, so that a slip in
// either one shows against the other.
spec fn Symmetry.of_vector(self, v: Vector) -> Vector {
  match self {
    :left_right => Vector { x: -v.x, y: v.y }
    :top_bottom => Vector { x: v.x, y: -v.y }
    :falling_diagonal => Vector { x: v.y, y: v.x }
    :rising_diagonal => Vector { x: -v.y, y: -v.x }
    :half_turn => Vector { x: -v.x, y: -v.y }
    :clockwise => Vector { x: -v.y, y: v.x }
    :counterclockwise => Vector { x: v.y, y: -v.x }
  }
}

spec fn Symmetry.sends(self, from: Spot, to: Spot, side: Side) -> Bool {
  sheet = Area { left: 0, top: 0, right: side, bottom: side }
  sheet.arrow_at(to) == sheet.arrow_at(from).map(v => @of_vector(v))
}

// Whether `these`, flipped or turned like this, show the same kinds on the same spots as `those`.
pub spec fn Symmetry.matches(self, these: [Piece], those: [Piece], side: Side) -> Bool {
  (every a in these {
    any b in those { a.kind == b.kind and @sends(a.spot, b.spot, side) }
  })
    and (every b in those {
      any a in these { a.kind == b.kind and @sends(a.spot, b.spot, side) }
    })
}

fn Symmetry.image(self, piece: Piece, side: Side) -> Piece {
  claim result.kind == piece.kind
  claim if piece.spot.cell.is_on(side) {
    every spot: Spot { (spot == result.spot) == @sends(piece.spot, spot, side) }
  }

  mirror = Move.flip(:whole, :left_right)
  topple = Move.flip(:whole, :top_bottom)
  turn = Move.turn(:whole, :clockwise)
  match self {
    :left_right => piece.after(mirror, side)
    :top_bottom => piece.after(topple, side)
    :falling_diagonal => piece.after(turn, side).after(mirror, side)
    :rising_diagonal => piece.after(turn, side).after(topple, side)
    :half_turn => piece.after(mirror, side).after(topple, side)
    :clockwise => piece.after(turn, side)
    :counterclockwise => piece.after(turn.undoing(), side)
  }
}

fn Symmetry.takes(self, these: [Piece], those: [Piece], side: Side) -> Bool {
  claim if are_on_sheet(these, side) { result == @matches(these, those, side) }

  look_alike(these.map(piece => @image(piece, side)), those)
}

// The first flip or turn of the whole sheet that makes `these` look like `those`.
pub fn symmetry_between(these: [Piece], those: [Piece], side: Side) -> Symmetry? {
  proved require are_on_sheet(these, side)
  claim match result {
    some(symmetry) => symmetry.matches(these, those, side)
    none => every symmetry: Symmetry { not symmetry.matches(these, those, side) }
  }

  Symmetry.all.first_where(symmetry => symmetry.takes(these, those, side))
}

pub type Flaw = empty | off_the_sheet | crowded | symmetric(Symmetry)

// Why these pieces can't be a design, or none if they can.
pub fn flaw_in(pieces: [Piece], side: Side) -> Flaw? {
  // The reason that's given is true, so nothing else is refused.
  claim match result {
    some(:empty) => pieces.is_empty()
    some(:off_the_sheet) => not are_on_sheet(pieces, side)
    some(:crowded) => not are_apart(pieces)
    some(:symmetric(symmetry)) => symmetry.matches(pieces, pieces, side)
    none => not pieces.is_empty()
      and are_on_sheet(pieces, side)
      and are_apart(pieces)
      and (every symmetry: Symmetry { not symmetry.matches(pieces, pieces, side) })
  }

  if pieces.is_empty() { return :empty }
  if not pieces.all(piece => piece.spot.cell.is_on(side)) { return :off_the_sheet }
  if is_crowded(pieces) { return :crowded }
  symmetry = try symmetry_between(pieces, pieces, side)
  :symmetric(symmetry)
}

fn is_crowded(pieces: [Piece]) -> Bool {
  for i, piece in pieces {
    if pieces[..i].any(other => other.spot.cell == piece.spot.cell) { return true }
  }

  false
}

pub type Design { pub readonly side: Side, pub readonly pieces: List<Piece> }
  claim not @pieces.is_empty()
  claim every piece in @pieces { piece.spot.cell.is_on(@side) }
  claim every i, piece in @pieces {
    every other in @pieces[..i] { other.spot.cell != piece.spot.cell }
  }
  // Every flip or turn of the whole sheet changes how the pieces look.
  claim every symmetry: Symmetry { not symmetry.matches(@pieces, @pieces, @side) }

pub fn Design.of(pieces: [Piece], side: Side) -> Design? {
  claim (result is none) == (flaw_in(pieces, side) is not none)
  claim if result is some(design) { design.pieces == pieces and design.side == side }

  if flaw_in(pieces, side) is not none { return none }
  Design { side, pieces }
}

// In no design can a flip of the whole sheet go unseen.
pub proof fn shows_a_missed_flip(design: Design, way: Way) {
  claim not look_alike(flipped(design, way), design.pieces)

  symmetry: Symmetry = if way == :left_right { :left_right } else { :top_bottom }
  prove not symmetry.takes(design.pieces, design.pieces, design.side)
}

// Nor can one flip pass for the other.
pub proof fn shows_a_wrong_flip(design: Design) {
  claim not look_alike(flipped(design, :left_right), flipped(design, :top_bottom))

  // If they looked alike, half a turn would leave the design looking as it did.
  (pieces, side) = (design.pieces, design.side)
  mirror = Move.flip(:whole, :left_right)
  topple = Move.flip(:whole, :top_bottom)
  turned = pieces.map(piece => Symmetry.half_turn.image(piece, side))
  if look_alike(flipped(design, :left_right), flipped(design, :top_bottom)) {
    prove every i, piece in pieces { pieces.has(turned[i]) and turned.has(piece) } by {
      twin = flipped(design, :top_bottom).find(piece.after(mirror, side)) else 0
      prove pieces[twin].after(topple, side) == piece.after(mirror, side)

      // So each piece and its twin are half a turn from each other.
      prove pieces[twin] == turned[i] and turned[twin] == piece
    }

    prove look_alike(turned, pieces)
    prove Symmetry.half_turn.takes(pieces, pieces, side)
  }
}

spec fn flipped(design: Design, way: Way) -> [Piece] {
  design.pieces.map(piece => piece.after(:flip(:whole, way), design.side))
}

// The seven symmetries are all that there are. However often the whole sheet is flipped and turned,
// a design only looks as it did once every tile is back as it was.
pub proof fn has_one_way_up(design: Design, moves: [Move], spot: Spot) {
  require every move in moves { keeps_sheet_whole(move) }
  require spot.cell.is_on(design.side)
  claim if look_alike(carry_all(design.pieces, moves, design.side), design.pieces) {
    carried(spot, moves, design.side) == spot
  }

  (pieces, side) = (design.pieces, design.side)
  comes_to_a_symmetry(moves, spot, side)
  if net_effect(moves) is some(net) {
    // The moves do to every piece what one symmetry does, and the design has none.
    prove every piece in pieces {
      net.sends(piece.spot, carried(piece.spot, moves, side), side)
    } by {
      // What was shown above for one spot holds for each piece's.
      comes_to_a_symmetry(moves, piece.spot, side)
    }

    prove not net.takes(pieces, pieces, side)
    prove carry_all(pieces, moves, side) == pieces.map(piece => net.image(piece, side))
  }
}

spec fn keeps_sheet_whole(move: Move) -> Bool { move is :flip(:whole, _) | :turn(:whole, _) }

// The symmetry that these flips and turns come to, or none if they cancel out. One vector that lies
// on no axis is enough to tell which.
spec fn net_effect(moves: [Move]) -> Symmetry? {
  last = moves.last() else return none
  followed_by(net_effect(moves[..moves.size - 1]), last)
}

spec fn followed_by(first: Symmetry?, move: Move) -> Symmetry? {
  second: Symmetry = match move {
    :flip(_, :left_right) => :left_right
    :flip(_, :top_bottom) => :top_bottom
    :turn(_, :clockwise) => :clockwise
    else => :counterclockwise
  }

  probe = Vector { x: 1, y: 2 }
  moved = second.of_vector(if first is some(it) { it.of_vector(probe) } else { probe })
  Symmetry.all.first_where(symmetry => symmetry.of_vector(probe) == moved)
}

spec fn has_effect(net: Symmetry?, from: Spot, to: Spot, side: Side) -> Bool {
  to.cell.is_on(side)
    and if net is some(symmetry) { symmetry.sends(from, to, side) } else { to == from }
}

proof fn one_more_move(net: Symmetry?, move: Move, from: Spot, to: Spot, side: Side) {
  require keeps_sheet_whole(move) and has_effect(net, from, to, side)
  claim has_effect(followed_by(net, move), from, move.carry(to, side), side)
}

proof fn comes_to_a_symmetry(moves: [Move], spot: Spot, side: Side) {
  require every move in moves { keeps_sheet_whole(move) }
  require spot.cell.is_on(side)
  claim has_effect(net_effect(moves), spot, carried(spot, moves, side), side)

  if moves.last() is some(last) {
    earlier = moves[..moves.size - 1]
    comes_to_a_symmetry(earlier, spot, side)
    one_more_move(net_effect(earlier), last, spot, carried(spot, earlier, side), side)
  }
}
