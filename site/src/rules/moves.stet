// What can be done to a sheet, and where each move takes whatever lies on it.
import ./grid { Area, Cell, Facing, Side, Spot, Vector }

// The part of the sheet that's cut out for a move, and joined in again afterward.
pub table Panel | label: Str             | is_square: Bool {
  whole         | "sheet"                | true
  left          | "left half"            | false
  right         | "right half"           | false
  top           | "top half"             | false
  bottom        | "bottom half"          | false
  top_left      | "top left quarter"     | true
  top_right     | "top right quarter"    | true
  bottom_left   | "bottom left quarter"  | true
  bottom_right  | "bottom right quarter" | true
  middle        | "middle"               | true
}

// Only a square fits back into its hole after a quarter turn.
pub type Square = Panel where it.is_square

pub fn Panel.area(self, side: Side) -> Area {
  claim every cell: Cell {
    result.has(cell) == (cell.is_on(side) and @covers(cell, side))
  }

  claim 0 <= result.left < result.right <= side and 0 <= result.top < result.bottom <= side
  claim @is_square == (result.right - result.left == result.bottom - result.top)

  half = side / 2
  (left, top, right, bottom) = match self {
    :whole => (0, 0, side, side)
    :left => (0, 0, half, side)
    :right => (half, 0, side, side)
    :top => (0, 0, side, half)
    :bottom => (0, half, side, side)
    :top_left => (0, 0, half, half)
    :top_right => (half, 0, side, half)
    :bottom_left => (0, half, half, side)
    :bottom_right => (half, half, side, side)
    :middle => (1, 1, side - 1, side - 1)
  }

  Area { left, top, right, bottom }
}

// Which of the sheet's cells a panel's name stands for.
spec fn Panel.covers(self, cell: Cell, side: Side) -> Bool {
  (is_left, is_top) = (2 * cell.column < side, 2 * cell.row < side)
  match self {
    :whole => true
    :left => is_left
    :right => not is_left
    :top => is_top
    :bottom => not is_top
    :top_left => is_top and is_left
    :top_right => is_top and not is_left
    :bottom_left => not is_top and is_left
    :bottom_right => not is_top and not is_left
    :middle => 0 < cell.column < side - 1 and 0 < cell.row < side - 1
  }
}

// The two sides that change places in a flip or a swap.
pub type Way = left_right | top_bottom
pub type Spin = clockwise | counterclockwise

pub type Move = flip(Panel, Way) | turn(Square, Spin) | swap(Way)

// The part of the sheet that leaves the table. A swap lifts both halves.
pub fn Move.panel(self) -> Panel {
  match self {
    :flip(panel, _) => panel
    :turn(panel, _) => panel
    :swap(_) => :whole
  }
}

// The move that puts everything back.
pub fn Move.undoing(self) -> Move {
  match self {
    :turn(panel, :clockwise) => :turn(panel, :counterclockwise)
    :turn(panel, :counterclockwise) => :turn(panel, :clockwise)
    else => self
  }
}

// The move that this one is easily taken for: the same thing, done the other way.
pub fn Move.other_way(self) -> Move {
  claim result != self
  claim match self {
    :flip(panel, _) => result is :flip(same, _) and same == panel
    :turn(panel, _) => result is :turn(same, _) and same == panel
    :swap(_) => result is :swap(_)
  }

  match self {
    :flip(panel, :left_right) => :flip(panel, :top_bottom)
    :flip(panel, :top_bottom) => :flip(panel, :left_right)
    :swap(:left_right) => :swap(:top_bottom)
    :swap(:top_bottom) => :swap(:left_right)
    :turn(_, _) => @undoing()
  }
}

pub fn Move.lifts(self, cell: Cell, side: Side) -> Bool { @panel().area(side).has(cell) }

// Where the move takes something that lies at `spot`.
pub fn Move.carry(self, spot: Spot, side: Side) -> Spot {
  if not @lifts(spot.cell, side) { return spot }
  Spot { cell: @landing(spot.cell, side), facing: @pointing(spot.facing) }
}

fn Move.landing(self, cell: Cell, side: Side) -> Cell {
  area = @panel().area(side)
  (across, down) = (cell.column - area.left, cell.row - area.top)
  match self {
    :flip(_, :left_right) => Cell { ..cell, column: area.right - 1 - across }
    :flip(_, :top_bottom) => Cell { ..cell, row: area.bottom - 1 - down }
    :turn(_, :clockwise) => Cell { column: area.right - 1 - down, row: area.top + across }
    :turn(_, :counterclockwise) => Cell { column: area.left + down, row: area.bottom - 1 - across }
    :swap(:left_right) => Cell { ..cell, column: in_other_half(across, side) }
    :swap(:top_bottom) => Cell { ..cell, row: in_other_half(down, side) }
  }
}

fn in_other_half(position: Int, side: Side) -> Int {
  if position < side / 2 { position + side / 2 } else { position - side / 2 }
}

table Move.pointing(self, facing: Facing) -> Facing {
  :flip(_, :left_right)       | :left or :right => facing.opposite()
  :flip(_, :top_bottom)       | :up or :down    => facing.opposite()
  :turn(_, :clockwise)        | _               => facing.clockwise()
  :turn(_, :counterclockwise) | _               => facing.opposite().clockwise()
  _                           | _               => facing
}

// The next three say what each move's name means, without the code's own arithmetic. A flip is a
// mirror through the middle of its panel, and leaves the rest of the sheet alone.
pub proof fn flips_as_named(panel: Panel, way: Way, spot: Spot, side: Side) {
  spec area = panel.area(side)
  spec landed = Move.flip(panel, way).carry(spot, side)
  claim if not area.has(spot.cell) { landed == spot }
  claim if area.has(spot.cell) {
    area.arrow_at(landed) == match way {
      :left_right => area.arrow_at(spot).map(v => Vector { x: -v.x, y: v.y })
      :top_bottom => area.arrow_at(spot).map(v => Vector { x: v.x, y: -v.y })
    }
  }
}

// A turn is a quarter turn around the middle of its panel, and leaves the rest alone.
pub proof fn turns_as_named(panel: Square, spin: Spin, spot: Spot, side: Side) {
  spec area = panel.area(side)
  spec landed = Move.turn(panel, spin).carry(spot, side)
  claim if not area.has(spot.cell) { landed == spot }
  claim if area.has(spot.cell) {
    area.arrow_at(landed) == match spin {
      :clockwise => area.arrow_at(spot).map(v => Vector { x: -v.y, y: v.x })
      :counterclockwise => area.arrow_at(spot).map(v => Vector { x: v.y, y: -v.x })
    }
  }
}

// A swap slides everything by half the sheet, and reverses nothing.
pub proof fn swaps_as_named(way: Way, spot: Spot, side: Side) {
  require spot.cell.is_on(side)

  spec landed = Move.swap(way).carry(spot, side)
  spec across = (landed.cell.column - spot.cell.column).abs()
  spec down = (landed.cell.row - spot.cell.row).abs()
  claim landed.cell.is_on(side) and landed.facing == spot.facing
  claim match way {
    :left_right => 2 * across == side and down == 0
    :top_bottom => 2 * down == side and across == 0
  }
}

// Nothing falls off the sheet, and since every move can be undone, no two cells are merged.
pub proof fn can_be_undone(move: Move, spot: Spot, side: Side) {
  claim move.carry(spot, side).cell.is_on(side) == spot.cell.is_on(side)
  claim move.undoing().carry(move.carry(spot, side), side) == spot
  claim move.carry(move.undoing().carry(spot, side), side) == spot
}

// Things that share a cell stay together, and things that don't stay apart.
pub proof fn keeps_cells_apart(move: Move, a: Spot, b: Spot, side: Side) {
  claim (move.carry(a, side).cell == move.carry(b, side).cell) == (a.cell == b.cell)
}

// A panel is rigid. So a tile that points at its neighbor still does after a flip or a turn, which
// checks the rule for directions against the rule for cells.
pub proof fn still_points_at_its_neighbor(move: Move, tile: Spot, neighbor: Spot, side: Side) {
  require move is not :swap(_) and move.lifts(tile.cell, side) and move.lifts(neighbor.cell, side)
  require points_at(tile, neighbor.cell)
  claim points_at(move.carry(tile, side), move.carry(neighbor, side).cell)
}

spec fn points_at(spot: Spot, cell: Cell) -> Bool {
  cell.column == spot.cell.column + spot.facing.across
    and cell.row == spot.cell.row + spot.facing.along
}
