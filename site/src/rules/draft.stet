// The pieces that the player is putting on the board, for an answer or for a design of their own.
import ./grid { Cell, Facing, Side, Spot }
import ./pieces { Kind, Piece }

// A marker that has no cell is still in the tray.
pub data Marker { kind: Kind, cell: Cell? = none, facing: Facing = :up }

pub fn Marker.piece(self) -> Piece? {
  Piece { kind: @kind, spot: Spot { cell: try @cell, facing: @facing } }
}

// `held` is the marker that the next tap on an empty cell puts there.
pub type Draft {
  pub readonly side: Side,
  pub readonly markers: List<Marker>,
  pub readonly held: Size,
}
  claim every marker in @markers {
    if marker.cell is some(cell) { cell.is_on(@side) }
  }
  // Two markers never share a cell.
  claim every i, a in @markers {
    every j, b in @markers { i == j or a.cell is none or a.cell != b.cell }
  }

pub fn Draft.new(kinds: [Kind], side: Side) -> Draft {
  Draft { side, markers: kinds.map(kind => Marker { kind }), held: 0 }
}

pub fn Draft.pieces(self) -> List<Piece> { @markers.filter_map(marker => marker.piece()) }

// The first marker that's still in the tray.
pub fn Draft.waiting(self) -> Size? { @markers.find_where(marker => marker.cell is none) }

pub fn Draft.marker_on(self, cell: Cell) -> Size? {
  @markers.find_where(marker => marker.cell == some(cell))
}

pub fn Draft.hold(edit self, index: Size) {
  require index < @markers.size

  @held = index
}

pub fn Draft.aim(edit self, index: Size, facing: Facing) { @markers[index].facing = facing }

// Puts a marker back in the tray.
pub fn Draft.lift(edit self, index: Size) {
  @markers[index].cell = none
  @held = index
}

// A marker that's in the way changes places with this one.
pub fn Draft.place(edit self, index: Size, cell: Cell) {
  require cell.is_on(@side)
  claim @markers[index].cell == some(cell)
  claim @markers.map(it => (it.kind, it.facing)) == (old @markers).map(it => (it.kind, it.facing))

  vacated = @markers[index].cell
  if @marker_on(cell) is some(other) { @markers[other].cell = vacated }
  @markers[index].cell = cell
  @held = @markers.find_where(marker => marker.cell is none) else index
}

// Turns the marker that's on this cell, or else puts the held one there.
pub fn Draft.tap(edit self, cell: Cell) {
  index = @marker_on(cell) else return @place(@held, cell)
  @aim(index, @markers[index].facing.clockwise())
  if @waiting() is none { @held = index }
}
