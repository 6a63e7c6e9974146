// The colored pieces. Each is a drop of glass whose tip shows which way it points.
import ../art/layout { cell_size, placement }
import ../rules/grid { Facing, Side }
import ../rules/pieces { Kind, Piece }
import ../wording { piece_name }

const drop = "M0 -46 L26 -15.4 A34 34 0 1 1 -26 -15.4 Z"
const tip = "M0 -53 L20 -24 L0 -30 L-20 -24 Z"

// Every emblem is its own mirror image, so a piece's direction is all that a flip can change.
table emblem(kind: Kind) -> Str {
  :fish => "M0 -26 C9 -19 12 -10 11 -3 L21 8 L9 7 Q7 13 4 17 L14 31 L0 26 L-14 31 L-4 17 Q-7 13 -9 7 L-21 8 L-11 -3 C-12 -10 -9 -19 0 -26 Z"
  :bird => "M0 -27 L5 -17 V-10 C16 -12 25 -2 28 13 C20 5 12 4 5 7 L11 32 L0 20 L-11 32 L-5 7 C-12 4 -20 5 -28 13 C-25 -2 -16 -12 -5 -10 V-17 Z"
  :leaf => "M0 -27 C20 -8 23 15 2 23 V34 H-2 V23 C-23 15 -20 -8 0 -27 Z"
  :bee  => "M0 -24 C9 -24 9 -13 5 -10 C28 -16 35 12 10 3 C14 14 8 25 0 33 C-8 25 -14 14 -10 3 C-35 12 -28 -16 -5 -10 C-9 -13 -9 -24 0 -24 Z"
}

table engraving(kind: Kind) -> Str {
  :fish => "M-4 -14 v1 M4 -14 v1 M0 -2 V12"
  :bird => ""
  :leaf => "M0 19 V-12 M-9 6 L0 14 L9 6 M-7 -4 L0 3 L7 -4"
  :bee  => "M-10 9 H10 M-9 17 H9 M5 -9 L10 3 M-5 -9 L-10 3"
}

// It's 100 units across, and points up.
view Glass(kind: Kind) {
  <g class="glass glass-{kind.name}">
    <path class="rim" d={drop}/>
    <path class="body" d={drop}/>
    <path class="emblem" d={emblem(kind)}/>
    <path class="engraving" d={engraving(kind)}/>
    <path class="tip" d={tip}/>
  </g>
}

// A piece in one of the board's drawings.
pub view PieceOnBoard(piece: Piece, side: Side) {
  <g
    class="piece"
    role="img"
    aria-label={piece_name(piece)}
    transform={placement(piece.spot, side)}
  >
    <g transform="scale({F64(cell_size(side)) / 108.0})"><Glass kind={piece.kind}/></g>
  </g>
}

// A piece beside some text.
pub view PieceIcon(kind: Kind, facing: Facing = :up) {
  <svg class="piece-icon" viewBox="-52 -52 104 104" aria-hidden="true">
    <g transform="rotate({facing.degrees})"><Glass kind={kind}/></g>
  </svg>
}
