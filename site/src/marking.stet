// The markers that the player is placing.
import ./rules/draft { Draft }
import ./rules/grid { Cell, Facing, Side }
import ./rules/pieces { Kind }

pub var draft = Draft([:fish], 4)

pub fn start(kinds: [Kind], side: Side) { @draft = Draft(kinds, side) }

pub fn tap(cell: Cell) { @draft.tap(cell) }

pub fn hold(index: Size) { @draft.hold(index) }

pub fn aim(index: Size, facing: Facing) { @draft.aim(index, facing) }

pub fn clear(cell: Cell) {
  if @draft.marker_on(cell) is some(index) { @draft.lift(index) }
}

pub fn drop(index: Size, target: Cell?) {
  if target is some(cell) { @draft.place(index, cell) } else { @draft.lift(index) }
}
