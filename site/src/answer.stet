// The player's answer: a marker for each piece of the puzzle.
import ./rules/design { Design }
import ./rules/draft { Draft }

pub var draft = Draft([:fish], 4)

pub live pieces = @draft.pieces()
pub live is_complete = @draft.waiting() is none

pub fn start_afresh(design: Design) {
  @draft = Draft(design.pieces.map(piece => piece.kind), design.side)
}

pub fn hold(index: Size) { @draft.hold(index) }

pub fn change(make_change: fn(edit Draft)) { make_change(edit @draft) }
