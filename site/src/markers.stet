// What a tap, a key or a drag does to the markers on the board. They're the workshop's while that's
// open, and otherwise the answer's.
import ./answer
import ./rules/draft { Draft }
import ./rules/grid { Cell, Facing }
import ./workshop

pub live draft = if workshop.is_open { workshop.draft } else { answer.draft }

pub fn tap(cell: Cell) { change(it => it.tap(cell)) }

pub fn aim(index: Size, facing: Facing) { change(it => it.aim(index, facing)) }

pub fn lift_from(cell: Cell) {
  if @draft.marker_on(cell) is some(index) { change(it => it.lift(index)) }
}

pub fn drop(index: Size, target: Cell?) {
  change(it => if target is some(cell) { it.place(index, cell) } else { it.lift(index) })
}

// Picking a marker up moves nothing, so it isn't a change for the workshop to save.
pub fn hold(index: Size) {
  if workshop.is_open { workshop.hold(index) } else { answer.hold(index) }
}

fn change(make_change: fn(edit Draft)) {
  if workshop.is_open { workshop.change(make_change) } else { answer.change(make_change) }
}
