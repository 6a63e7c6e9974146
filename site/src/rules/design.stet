// A design says where the pieces start. One that has a symmetry can't be made.
import ./grid { Side }
import ./moves { Move, Way }
import ./pieces { Piece, look_alike }

// The seven ways to put a square back in its place, other than as it was.
pub table Symmetry | label: Str {
  left_right       | "flipped left to right"
  top_bottom       | "flipped top to bottom"
  falling_diagonal | "flipped over the diagonal from the top left"
  rising_diagonal  | "flipped over the diagonal from the bottom left"
  half_turn        | "given half a turn"
  clockwise        | "turned clockwise"
  counterclockwise | "turned counterclockwise"
}

fn Symmetry.image(self, piece: Piece, side: Side) -> Piece {
  mirror = Move.flip(:whole, :left_right)
  topple = Move.flip(:whole, :top_bottom)
  turn = Move.turn(:whole, :clockwise)
  match self {
    :left_right => piece.after(mirror, side)
    :top_bottom => piece.after(topple, side)
    :falling_diagonal => piece.after(turn, side).after(mirror, side)
    :rising_diagonal => piece.after(turn, side).after(topple, side)
    :half_turn => piece.after(mirror, side).after(topple, side)
    :clockwise => piece.after(turn, side)
    :counterclockwise => piece.after(turn.undoing(), side)
  }
}

fn Symmetry.takes(self, these: [Piece], those: [Piece], side: Side) -> Bool {
  look_alike(these.map(piece => @image(piece, side)), those)
}

// The first flip or turn of the whole sheet that makes `these` look like `those`.
pub fn symmetry_between(these: [Piece], those: [Piece], side: Side) -> Symmetry? {
  claim match result {
    some(symmetry) => symmetry.takes(these, those, side)
    none => every symmetry: Symmetry { not symmetry.takes(these, those, side) }
  }

  Symmetry.all.first_where(symmetry => symmetry.takes(these, those, side))
}

pub type Flaw = empty | off_the_sheet | crowded | symmetric(Symmetry)

// Why these pieces can't be a design, or none if they can.
pub fn flaw_in(pieces: [Piece], side: Side) -> Flaw? {
  if pieces.is_empty() { return :empty }
  if not pieces.all(piece => piece.spot.cell.is_on(side)) { return :off_the_sheet }
  if is_crowded(pieces) { return :crowded }
  symmetry = try symmetry_between(pieces, pieces, side)
  :symmetric(symmetry)
}

fn is_crowded(pieces: [Piece]) -> Bool {
  for i, piece in pieces {
    if pieces[..i].any(other => other.spot.cell == piece.spot.cell) { return true }
  }

  false
}

pub type Design { pub readonly side: Side, pub readonly pieces: List<Piece> }
  claim not @pieces.is_empty()
  claim every piece in @pieces { piece.spot.cell.is_on(@side) }
  claim every i, piece in @pieces {
    every other in @pieces[..i] { other.spot.cell != piece.spot.cell }
  }
  // Every flip or turn of the whole sheet changes how the pieces look.
  claim every symmetry: Symmetry { not symmetry.takes(@pieces, @pieces, @side) }

pub fn Design.of(pieces: [Piece], side: Side) -> Design? {
  claim (result is none) == (flaw_in(pieces, side) is not none)
  claim if result is some(design) { design.pieces == pieces and design.side == side }

  if flaw_in(pieces, side) is not none { return none }
  Design { side, pieces }
}

// In no design can a flip of the whole sheet go unseen.
pub proof fn shows_a_missed_flip(design: Design, way: Way) {
  claim not look_alike(flipped(design, way), design.pieces)

  symmetry: Symmetry = if way == :left_right { :left_right } else { :top_bottom }
  prove not symmetry.takes(design.pieces, design.pieces, design.side)
}

// Nor can one flip pass for the other.
pub proof fn shows_a_wrong_flip(design: Design) {
  claim not look_alike(flipped(design, :left_right), flipped(design, :top_bottom))

  // If they looked alike, half a turn would leave the design looking as it did.
  (pieces, side) = (design.pieces, design.side)
  mirror = Move.flip(:whole, :left_right)
  topple = Move.flip(:whole, :top_bottom)
  turned = pieces.map(piece => Symmetry.half_turn.image(piece, side))
  if look_alike(flipped(design, :left_right), flipped(design, :top_bottom)) {
    prove every i, piece in pieces { pieces.has(turned[i]) and turned.has(piece) } by {
      twin = flipped(design, :top_bottom).find(piece.after(mirror, side)) else 0
      prove pieces[twin].after(topple, side) == piece.after(mirror, side)

      // So each piece and its twin are half a turn from each other.
      prove pieces[twin] == turned[i] and turned[twin] == piece
    }

    prove look_alike(turned, pieces)
  }
}

spec fn flipped(design: Design, way: Way) -> [Piece] {
  design.pieces.map(piece => piece.after(:flip(:whole, way), design.side))
}
