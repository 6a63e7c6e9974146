// The markers that the player is placing, for an answer or for a design of their own.
import storage
import ./designs
import ./game
import ./rules/draft { Draft }
import ./rules/grid { Cell, Facing, Side }
import ./rules/pieces { Kind }

pub var draft = Draft([:fish], 4)

pub fn start(kinds: [Kind], side: Side) { @draft = Draft(kinds, side) }

pub fn open_design(side: Side) { @draft = designs.kept(side) }

// A board that didn't follow another tab's change would undo it at the next tap.
live _other_tabs = storage.watch(designs.key_prefix, on.outside_change: follow_design())

fn follow_design() {
  if game.stage != :designing { return }
  kept = designs.kept(@draft.side)
  if kept.markers != @draft.markers { @draft = kept }
}

pub fn tap(cell: Cell) { change(it => it.tap(cell)) }

pub fn hold(index: Size) { @draft.hold(index) }

pub fn aim(index: Size, facing: Facing) { change(it => it.aim(index, facing)) }

pub fn clear(cell: Cell) {
  if @draft.marker_on(cell) is some(index) { change(it => it.lift(index)) }
}

pub fn drop(index: Size, target: Cell?) {
  change(it => if target is some(cell) { it.place(index, cell) } else { it.lift(index) })
}

pub fn clear_design() { change(it => it = designs.blank(it.side)) }

fn change(make_change: fn(edit Draft)) {
  make_change(edit @draft)
  if game.stage == :designing { designs.keep(@draft) }
}
