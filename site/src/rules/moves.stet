// What can be done to a sheet, and where each move takes whatever lies on it.
import ./grid { Area, Cell, Facing, Side, Spot }

// The part of the sheet that's cut out for a move, and joined in again afterward.
pub table Panel | label: Str             | is_square: Bool {
  whole         | "sheet"                | true
  left          | "left half"            | false
  right         | "right half"           | false
  top           | "top half"             | false
  bottom        | "bottom half"          | false
  top_left      | "top left quarter"     | true
  top_right     | "top right quarter"    | true
  bottom_left   | "bottom left quarter"  | true
  bottom_right  | "bottom right quarter" | true
  middle        | "middle"               | true
}

// Only a square fits back into its hole after a quarter turn.
pub type Square = Panel where it.is_square

pub fn Panel.area(self, side: Side) -> Area {
  half = side / 2
  (left, top, right, bottom) = match self {
    :whole => (0, 0, side, side)
    :left => (0, 0, half, side)
    :right => (half, 0, side, side)
    :top => (0, 0, side, half)
    :bottom => (0, half, side, side)
    :top_left => (0, 0, half, half)
    :top_right => (half, 0, side, half)
    :bottom_left => (0, half, half, side)
    :bottom_right => (half, half, side, side)
    :middle => (1, 1, side - 1, side - 1)
  }

  Area { left, top, right, bottom }
}

// The two sides that change places in a flip or a swap.
pub type Way = left_right | top_bottom
pub type Spin = clockwise | counterclockwise

pub type Move = flip(Panel, Way) | turn(Square, Spin) | swap(Way)

// The part of the sheet that leaves the table. A swap lifts both halves.
pub fn Move.panel(self) -> Panel {
  match self {
    :flip(panel, _) => panel
    :turn(panel, _) => panel
    :swap(_) => :whole
  }
}

// The move that puts everything back.
pub fn Move.undoing(self) -> Move {
  match self {
    :turn(panel, :clockwise) => :turn(panel, :counterclockwise)
    :turn(panel, :counterclockwise) => :turn(panel, :clockwise)
    else => self
  }
}

// The move that this one is easily taken for: the same thing, done the other way.
pub fn Move.other_way(self) -> Move {
  match self {
    :flip(panel, :left_right) => :flip(panel, :top_bottom)
    :flip(panel, :top_bottom) => :flip(panel, :left_right)
    :swap(:left_right) => :swap(:top_bottom)
    :swap(:top_bottom) => :swap(:left_right)
    :turn(_, _) => @undoing()
  }
}

pub fn Move.lifts(self, cell: Cell, side: Side) -> Bool { @panel().area(side).has(cell) }

// Where the move takes something that lies at `spot`.
pub fn Move.carry(self, spot: Spot, side: Side) -> Spot {
  if not @lifts(spot.cell, side) { return spot }
  Spot { cell: @landing(spot.cell, side), facing: @pointing(spot.facing) }
}

fn Move.landing(self, cell: Cell, side: Side) -> Cell {
  area = @panel().area(side)
  (across, down) = (cell.column - area.left, cell.row - area.top)
  match self {
    :flip(_, :left_right) => Cell { ..cell, column: area.right - 1 - across }
    :flip(_, :top_bottom) => Cell { ..cell, row: area.bottom - 1 - down }
    :turn(_, :clockwise) => Cell { column: area.right - 1 - down, row: area.top + across }
    :turn(_, :counterclockwise) => Cell { column: area.left + down, row: area.bottom - 1 - across }
    :swap(:left_right) => Cell { ..cell, column: in_other_half(across, side) }
    :swap(:top_bottom) => Cell { ..cell, row: in_other_half(down, side) }
  }
}

fn in_other_half(position: Int, side: Side) -> Int {
  if position < side / 2 { position + side / 2 } else { position - side / 2 }
}

table Move.pointing(self, facing: Facing) -> Facing {
  :flip(_, :left_right)       | :left or :right => facing.opposite()
  :flip(_, :top_bottom)       | :up or :down    => facing.opposite()
  :turn(_, :clockwise)        | _               => facing.clockwise()
  :turn(_, :counterclockwise) | _               => facing.opposite().clockwise()
  _                           | _               => facing
}

// Nothing falls off the sheet, and since every move can be undone, no two cells are merged.
pub proof fn can_be_undone(move: Move, spot: Spot, side: Side) {
  claim move.carry(spot, side).cell.is_on(side) == spot.cell.is_on(side)
  claim move.undoing().carry(move.carry(spot, side), side) == spot
  claim move.carry(move.undoing().carry(spot, side), side) == spot
}

// Things that share a cell stay together, and things that don't stay apart.
pub proof fn keeps_cells_apart(move: Move, a: Spot, b: Spot, side: Side) {
  claim (move.carry(a, side).cell == move.carry(b, side).cell) == (a.cell == b.cell)
}

// A panel is rigid. So a tile that points at its neighbor still does after a flip or a turn, which
// checks the rule for directions against the rule for cells.
pub proof fn still_points_at_its_neighbor(move: Move, tile: Spot, neighbor: Spot, side: Side) {
  require move is not :swap(_) and move.lifts(tile.cell, side) and move.lifts(neighbor.cell, side)
  require points_at(tile, neighbor.cell)
  claim points_at(move.carry(tile, side), move.carry(neighbor, side).cell)
}

spec fn points_at(spot: Spot, cell: Cell) -> Bool {
  cell.column == spot.cell.column + spot.facing.across
    and cell.row == spot.cell.row + spot.facing.along
}
