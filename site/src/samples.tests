// The puzzles and answers that the page tests share. Those that are spelled out were worked by
// hand.
import ./rules/levels { Level }
import ./rules/pieces { Piece }
import ./rules/puzzle { Puzzle }
import ./rules/slips { Mistake, Slip, follow }

// The fish goes from A2 by D2 to C4, and the bird from B4 by C4 to A3.
pub const teapot = "teapot.fish-A2-right~bird-B4-up.flip-whole-left_right~turn-whole-clockwise"
pub const teapot_solution = "fish C4 up, bird A3 right"
pub const teapot_without_move_1 = "fish C1 down, bird A2 right"
pub const teapot_without_move_2 = "fish D2 left, bird C4 up"
pub const teapot_unturned_in_move_1 = "fish C4 down, bird A3 right"
pub const teapot_unturned_in_both_moves = "fish C4 right, bird A3 up"
pub const teapot_mirrored = "fish B4 up, bird D3 left"
pub const teapot_with_a_stray_fish = "fish A1 up, bird A3 right"

// Making either move the other way gives this, and so does exchanging them.
pub const teapot_with_three_badges = "fish B1 down, bird D2 left"

pub const snail = "snail.fish-A2-right~bird-B4-up"
  + ".flip-whole-left_right~turn-whole-clockwise~flip-whole-left_right"

// Making any move the other way gives this, and so does either exchange.
pub const snail_with_five_badges = "fish C1 down, bird A2 right"

pub const lighthouse = "lighthouse.fish-A2-right~bird-B4-up"
  + ".turn-whole-clockwise~swap-top_bottom~flip-whole-left_right"

pub const lighthouse_flipped_in_move_2 = "fish B4 up, bird D3 left"

pub const cat = "cat.fish-D3-up~bird-B1-right~leaf-D2-right"
  + ".flip-whole-left_right~flip-left-top_bottom~turn-whole-counterclockwise"

// Leaving out move 1 gives this, and so does making move 3 the other way.
pub const cat_with_two_badges = "fish C1 left, bird D3 up, leaf B1 up"

pub const whale = "whale.fish-A1-right~fish-C2-down~bee-B4-left"
  + ".turn-top_left-clockwise~swap-left_right~flip-whole-top_bottom"

pub const mountain =
  "mountain.fish-B2-right~bird-A5-up~leaf-D3-down.turn-middle-clockwise~flip-left-top_bottom"

pub const mountain_whole_sheet_in_move_1 = "fish E2 down, bird B6 right, leaf D4 left"
pub const mountain_unturned_in_move_2 = "fish E2 down, bird A2 up, leaf D4 left"

pub const lone_fish = "mountain.fish-B2-down.flip-top_left-top_bottom~flip-middle-top_bottom"
pub const lone_fish_with_four_badges_on_move_1 = "fish B5 up"

// A dealt puzzle, and a slip in it that gives a wrong answer.
pub data DealtSlip { level: Level, puzzle: Puzzle, slip: Slip }

pub fn DealtSlip.answer(self) -> List<Piece> {
  follow(@puzzle.design.pieces, @slip.applied_to(@puzzle.moves), @level.side)
}

// These cover every mosaic, and every sort of slip.
pub fn dealt_slips() -> List<DealtSlip> {
  [
    // In a fair puzzle, these two sorts go wrong at any move, so the mosaics take turns at them.
    dealt_slip(:sailboat, :skipped, 0),
    dealt_slip(:teapot, :other_way, 0),
    dealt_slip(:snail, :skipped, 1),
    dealt_slip(:lighthouse, :other_way, 1),
    dealt_slip(:cat, :skipped, 2),
    dealt_slip(:whale, :other_way, 2),
    dealt_slip(:mountain, :skipped, 3),
    dealt_slip(:rooster, :other_way, 3),
    // The others need the right sort of move, and The Rooster has every sort.
    first_in_rooster(:tips),
    first_in_rooster(:flipped),
    first_in_rooster(:whole_sheet),
    first_in_rooster(:exchanged),
  ]
}

fn dealt_slip(level: Level, mistake: Mistake, at: Int) -> DealtSlip {
  DealtSlip { level, puzzle: level.deal(1), slip: Slip { at, mistake } }
}

fn first_in_rooster(mistake: Mistake) -> DealtSlip {
  for at in 0..6 {
    dealt = dealt_slip(:rooster, mistake, at)
    if dealt.slip.is_possible_in(dealt.puzzle.moves) and dealt.answer() != dealt.puzzle.solution {
      return dealt
    }
  }

  panic("no such slip gives a wrong answer")
}
