// The pieces that the player is putting on the board, for an answer or for a design of their own.
import ./grid { Cell, Facing, Side, Spot }
import ./pieces { Kind, Piece }

// A marker that has no cell is still in the tray.
pub data Marker { kind: Kind, cell: Cell? = none, facing: Facing = :up }

pub fn Marker.piece(self) -> Piece? {
  Piece { kind: @kind, spot: Spot { cell: try @cell, facing: @facing } }
}

// `held` is the marker that the next tap on an empty cell puts there.
pub type Draft {
  pub readonly side: Side,
  pub readonly markers: List<Marker>,
  pub readonly held: Size,
}
  claim every marker in @markers {
    if marker.cell is some(cell) { cell.is_on(@side) }
  }
  // Two markers never share a cell.
  claim every i, a in @markers {
    every j, b in @markers { i == j or a.cell is none or a.cell != b.cell }
  }
  claim @held < @markers.size or @markers.is_empty()

pub fn Draft.new(kinds: [Kind], side: Side) -> Draft {
  // Nothing about the markers gives away where a piece is, or which way it points.
  claim result.side == side
  claim result.markers == kinds.map(kind => Marker { kind, cell: none, facing: :up })

  Draft { side, markers: kinds.map(kind => Marker { kind }), held: 0 }
}

// Sets the markers out as they were left, if a tray of these kinds could have laid them.
pub fn Draft.restore(markers: [Marker], kinds: [Kind], side: Side) -> Draft? {
  claim (result is not none) == could_be_laid(markers, kinds, side)
  claim if result is some(draft) { draft.markers == markers and draft.side == side }

  if markers.map(marker => marker.kind) != kinds { return none }
  for i, marker in markers {
    cell = marker.cell else continue
    if not cell.is_on(side) or markers[..i].any(other => other.cell == some(cell)) { return none }
  }

  Draft { side, markers, held: markers.find_where(marker => marker.cell is none) else 0 }
}

spec fn could_be_laid(markers: [Marker], kinds: [Kind], side: Side) -> Bool {
  markers.map(marker => marker.kind) == kinds
    and (every marker in markers {
      if marker.cell is some(cell) { cell.is_on(side) }
    })
    and (every i, a in markers {
      every j, b in markers { i == j or a.cell is none or a.cell != b.cell }
    })
}

// Whatever the player has laid, even if it's symmetric, comes back just as it was.
pub proof fn loses_no_design(laid: Draft) {
  claim Draft.restore(laid.markers, laid.markers.map(marker => marker.kind), laid.side)
      is some(restored)
    and restored.markers == laid.markers
}

// What's judged, or made into a design: a piece for each marker that's on the board, and no other.
pub fn Draft.pieces(self) -> List<Piece> {
  claim every piece: Piece { result.has(piece) == @markers.has(marker_for(piece)) }
  claim result.size == @markers.count(marker => marker.cell is not none)

  @markers.filter_map(marker => marker.piece())
}

spec fn marker_for(piece: Piece) -> Marker {
  Marker { kind: piece.kind, cell: piece.spot.cell, facing: piece.spot.facing }
}

// The first marker that's still in the tray.
pub fn Draft.waiting(self) -> Size? {
  claim (result is none) == (every marker in @markers { marker.cell is not none })

  @markers.find_where(marker => marker.cell is none)
}

pub fn Draft.marker_on(self, cell: Cell) -> Size? {
  @markers.find_where(marker => marker.cell == some(cell))
}

pub fn Draft.hold(edit self, index: Size) {
  require index < @markers.size
  claim @held == index and @markers == old @markers

  @held = index
}

pub fn Draft.aim(edit self, index: Size, facing: Facing) {
  require index < @markers.size
  claim is_only_change(old @markers, @markers, index, Marker { ..old @markers[index], facing })

  @markers[index].facing = facing
}

// Puts a marker back in the tray.
pub fn Draft.lift(edit self, index: Size) {
  require index < @markers.size
  claim is_only_change(old @markers, @markers, index, Marker { ..old @markers[index], cell: none })

  @markers[index].cell = none
  @held = index
}

// A marker that's in the way changes places with this one.
pub fn Draft.place(edit self, index: Size, cell: Cell) {
  require index < @markers.size and cell.is_on(@side)
  claim @markers[index].cell == some(cell)
  claim @markers.map(it => (it.kind, it.facing)) == (old @markers).map(it => (it.kind, it.facing))
  claim every i, marker in old @markers {
    if i != index {
      @markers[i].cell
        == if marker.cell == some(cell) { old @markers[index].cell } else { marker.cell }
    }
  }

  vacated = @markers[index].cell
  if @marker_on(cell) is some(other) { @markers[other].cell = vacated }
  @markers[index].cell = cell
  @held = @markers.find_where(marker => marker.cell is none) else index
}

// Turns the marker that's on this cell, or else puts the held one there.
pub fn Draft.tap(edit self, cell: Cell) {
  require not @markers.is_empty() and cell.is_on(@side)
  claim every i, marker in old @markers {
    if marker.cell == some(cell) {
      is_only_change(old @markers, @markers, i, Marker {
        ..marker,
        facing: marker.facing.clockwise(),
      })
    }
  }

  claim if every marker in old @markers { marker.cell != some(cell) } {
    is_only_change(old @markers, @markers, old @held, Marker { ..old @markers[old @held], cell })
  }

  index = @marker_on(cell) else return @place(@held, cell)
  @aim(index, @markers[index].facing.clockwise())
  if @waiting() is none { @held = index }
}

// Whether the marker at `index` has become `marker`, and all the others are as they were.
spec fn is_only_change(before: [Marker], after: [Marker], index: Int, marker: Marker) -> Bool {
  after.size == before.size
    and (every i, now in after {
      now == if i == index { marker } else { before[i] }
    })
}
