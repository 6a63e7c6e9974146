// The square grid that a mosaic lies on. Columns count from the left, and rows from the top.

// How many tiles run along each edge. It's even, so that a sheet can be cut in half.
pub type Side = Int where it == 4 or it == 6

pub data Cell { column: Int, row: Int }

pub fn Cell.is_on(self, side: Side) -> Bool { 0 <= @column < side and 0 <= @row < side }

const column_letters = "ABCDEF"

pub fn column_name(column: Int) -> Text { column_letters[column..column + 1] }

// A cell is named by its column and its row, as in "B3".
pub fn Cell.name(self) -> Text { "{column_name(@column)}{@row + 1}" }

pub fn Cell.from_name(name: Str) -> Cell? { all_cells(6).first_where(cell => cell.name() == name) }

// Every cell of a sheet, in reading order.
pub fn all_cells(side: Side) -> List<Cell> {
  claim result.size == side * side
  claim every i, cell in result { cell == Cell { column: i % side, row: i / side } }

  List.filled_by(side * side, i => Cell { column: i % side, row: i / side })
}

pub table Facing | across: Int | along: Int | degrees: Int {
  up             | 0           | -1         | 0
  right          | 1           | 0          | 90
  down           | 0           | 1          | 180
  left           | -1          | 0          | 270
}

// Rows count from the top, so up is toward a lower row.
claim Facing.up.across == 0 and Facing.up.along == -1 and Facing.up.degrees == 0

// A quarter turn clockwise takes what pointed up to the right, both on the grid and when drawn.
claim every facing: Facing {
  facing.clockwise().across == -facing.along
    and facing.clockwise().along == facing.across
    and facing.clockwise().degrees == (facing.degrees + 90) % 360
}

pub table Facing.clockwise(self) -> Facing {
  :up    => :right
  :right => :down
  :down  => :left
  :left  => :up
}

pub fn Facing.opposite(self) -> Facing { @clockwise().clockwise() }

// Where something lies, and which way it points.
pub data Spot { cell: Cell, facing: Facing }

// A rectangle of cells. It includes `left` and `top`, and stops short of `right` and `bottom`.
pub data Area { left: Int, top: Int, right: Int, bottom: Int }

pub fn Area.has(self, cell: Cell) -> Bool {
  @left <= cell.column < @right and @top <= cell.row < @bottom
}

// The claims say what a flip or a turn does in plain geometry. `x` runs right, and `y` runs down.
pub spec data Vector { x: Int, y: Int }

// A spot as seen from the middle of an area: the way to its cell's center, in half cells, and then
// the way that it points. A flip or a turn does the same to both.
pub spec fn Area.arrow_at(self, spot: Spot) -> [Vector] {
  [
    Vector {
      x: 2 * spot.cell.column + 1 - @left - @right,
      y: 2 * spot.cell.row + 1 - @top - @bottom,
    },
    Vector { x: spot.facing.across, y: spot.facing.along },
  ]
}
