// How the page puts things into words.
import ./rules/design { Flaw }
import ./rules/grid { Spot }
import ./rules/moves { Move }
import ./rules/pieces { Piece }
import ./rules/review { Finding, Verdict, moves_blamed }
import ./rules/slips { Mistake, Slip }

pub fn spot_name(spot: Spot) -> Text { "{spot.cell.name()}, pointing {spot.facing.name}" }

pub fn piece_name(piece: Piece) -> Text { "{piece.kind.name} on {spot_name(piece.spot)}" }

pub fn move_name(move: Move) -> Text {
  match move {
    :flip(panel, :left_right) => "Flip the {panel.label} left to right"
    :flip(panel, :top_bottom) => "Flip the {panel.label} top to bottom"
    :turn(panel, spin) => "Turn the {panel.label} {spin.name}"
    :swap(:left_right) => "Swap the left and right halves"
    :swap(:top_bottom) => "Swap the top and bottom halves"
  }
}

pub fn ruling(flaw: Flaw?) -> Text {
  match flaw {
    none => "Accepted. Any flip or turn of this design would show."
    some(:symmetric(symmetry)) => "Rejected. The pieces look the same when {symmetry.label}."
    some(:empty) => "Tap a cell to set down a piece."
    some(:off_the_sheet | :crowded) => "Each piece needs a cell of its own."
  }
}

pub table headline(verdict: Verdict) -> Str {
  :solved        => "Every piece in its place"
  :slipped(_)    => "One slip would explain it"
  :reoriented(_) => "Right pattern, wrong way up"
  :unexplained   => "Not quite"
}

const no_single_slip = "No single slip gives your whole answer."

pub fn explanation(verdict: Verdict) -> Text {
  match verdict {
    :solved => "You followed the sheet through every move."
    :slipped(slips) => Mistake.all.filter_map(mistake => blame(mistake, slips)).join(" ")
    :reoriented(symmetry) => "You marked the real pattern, {symmetry.label}. {no_single_slip}"
    :unexplained => no_single_slip
  }
}

fn blame(mistake: Mistake, slips: [Slip]) -> Text? {
  blamed = moves_blamed(slips, mistake)
  if blamed.is_empty() { return none }
  numbers = blamed.map(at => "{at + 1}").join(" or ")
  opening = match mistake {
    :skipped => "Leaving out move {numbers}"
    :other_way => "Making move {numbers} the other way"
    :tips => "Not turning the tips in move {numbers}"
    :flipped => "Taking move {numbers} for a flip"
    :whole_sheet => "Making move {numbers} on the whole sheet"
    :exchanged => {
      pairs = blamed.map(at => "{at + 1} and {at + 2}").join(", or ")
      "Exchanging moves {pairs}" + if blamed.size > 1 { "," } else { "" }
    }
  }

  "{opening} gives exactly your answer."
}

pub table badge_text(mistake: Mistake) -> Str {
  :skipped     => "skipped?"
  :other_way   => "other way?"
  :tips        => "tips?"
  :flipped     => "flipped?"
  :whole_sheet => "whole sheet?"
  :exchanged   => "order?"
}

// What the replay says as the ghosts make their slip, while the sheet makes the move at `at`.
pub fn parting(slip: Slip, at: Int) -> Text {
  doing = match slip.mistake {
    :skipped => "the sheet moves, but your picture may have stayed put"
    :other_way => "your picture may have gone the other way"
    :tips => "your pieces may have traveled without turning their tips"
    :flipped => "the halves swap, but your picture may have flipped"
    :whole_sheet => "one panel moves, but you may have moved the whole sheet"
    :exchanged if at == slip.at => "your picture may have made move {slip.at + 2} first"
    :exchanged => "your picture may have made move {slip.at + 1} only now"
  }

  "Move {at + 1}: {doing}."
}

pub fn remark(finding: Finding) -> Text {
  match finding {
    :right => "Just as you marked it."
    :wrong_way(facing) => "Right cell, but you pointed it {facing.name}."
    :wrong_cell(cells) => "You marked {cells.map(cell => cell.name()).join(" and ")}."
  }
}
