// How the page puts things into words.
import ./rules/grid { Spot }
import ./rules/moves { Move }
import ./rules/pieces { Piece }

pub fn spot_name(spot: Spot) -> Text { "{spot.cell.name()}, pointing {spot.facing.name}" }

pub fn piece_name(piece: Piece) -> Text { "{piece.kind.name} on {spot_name(piece.spot)}" }

pub fn move_name(move: Move) -> Text {
  match move {
    :flip(panel, :left_right) => "Flip the {panel.label} left to right"
    :flip(panel, :top_bottom) => "Flip the {panel.label} top to bottom"
    :turn(panel, spin) => "Turn the {panel.label} {spin.name}"
    :swap(:left_right) => "Swap the left and right halves"
    :swap(:top_bottom) => "Swap the top and bottom halves"
  }
}
