// How the panels of a sheet travel while a move is made.
import math { pi }
import ../rules/grid { Area, Cell, Side }
import ../rules/moves { Move, Panel }

// A part of the sheet that moves as one. A swap lifts two, and any other move lifts one.
pub type Part = resting | lifted | second

pub fn Part.has(self, cell: Cell, move: Move?, side: Side) -> Bool {
  made = move else return self == :resting
  match self {
    :resting => not made.lifts(cell, side)
    else => @area(made, side).has(cell)
  }
}

pub fn parts_for(move: Move?) -> List<Part> {
  match move {
    none => [:resting]
    some(:swap(_)) => [:resting, :second, :lifted]
    else => [:resting, :lifted]
  }
}

fn Part.area(self, move: Move, side: Side) -> Area {
  panel: Panel = match (move, self) {
    (:swap(:left_right), :second) => :right
    (:swap(:left_right), _) => :left
    (:swap(:top_bottom), :second) => :bottom
    (:swap(:top_bottom), _) => :top
    else => move.panel()
  }

  panel.area(side)
}

// Lengths are percentages of the board, and angles are in degrees. `height` runs from 0 to 1.
pub data Pose {
  pivot_x: F64 = 50.0,
  pivot_y: F64 = 50.0,
  slide_x: F64 = 0.0,
  slide_y: F64 = 0.0,
  tilt_x: F64 = 0.0,
  tilt_y: F64 = 0.0,
  spin: F64 = 0.0,
  scale: F64 = 1.0,
  height: F64 = 0.0,
}

// How far above the board the eye is, which sets the perspective of a flip.
pub const eye_height = 320.0

// How far from its place on the board a cell's center is seen, on a panel that has this pose.
pub fn Pose.shift_of(self, cell: Cell, side: Side) -> (F64, F64) {
  from_x = (F64(cell.column) + 0.5) * 100.0 / F64(side) - @pivot_x
  from_y = (F64(cell.row) + 0.5) * 100.0 / F64(side) - @pivot_y
  (spin, tilt_x, tilt_y) = (@spin * pi / 180.0, @tilt_x * pi / 180.0, @tilt_y * pi / 180.0)
  (x, y) = (from_x * spin.cos() - from_y * spin.sin(), from_x * spin.sin() + from_y * spin.cos())

  // A panel only tilts one way at a time, and the edge that rises looks larger.
  rise = y * tilt_x.sin() - x * tilt_y.sin()
  zoom = @scale * eye_height / (eye_height - rise)
  (@slide_x + zoom * x * tilt_y.cos() - from_x, @slide_y + zoom * y * tilt_x.cos() - from_y)
}

pub fn Pose.shows_other_side(self) -> Bool { @tilt_x + @tilt_y > 90.0 }

// A panel is darkest when it's seen edge on.
pub fn Pose.brightness(self) -> F64 { 1.0 - 0.22 * ((@tilt_x + @tilt_y) * pi / 180.0).sin() }

// Where a part is once it has gone this share of its way, from 0 to 1.
pub fn Part.pose(self, move: Move?, travel: F64, side: Side) -> Pose {
  made = move else return Pose {}
  if self == :resting { return Pose {} }

  area = @area(made, side)
  height = (travel * pi).sin()
  pose = Pose {
    pivot_x: F64(area.left + area.right) * 50.0 / F64(side),
    pivot_y: F64(area.top + area.bottom) * 50.0 / F64(side),
    scale: 1.0 + growth(made) * height,
    height,
  }

  // The halves of a swap also step aside, so that both stay in sight as they pass.
  ahead = if self == :second { -1.0 } else { 1.0 }
  (along, aside) = (ahead * 50.0 * travel, ahead * -7.0 * height)
  match made {
    :flip(_, :left_right) => Pose { ..pose, tilt_y: 180.0 * travel }
    :flip(_, :top_bottom) => Pose { ..pose, tilt_x: 180.0 * travel }
    :turn(_, :clockwise) => Pose { ..pose, spin: 90.0 * travel }
    :turn(_, :counterclockwise) => Pose { ..pose, spin: -90.0 * travel }
    :swap(:left_right) => Pose { ..pose, slide_x: along, slide_y: aside }
    :swap(:top_bottom) => Pose { ..pose, slide_x: aside, slide_y: along }
  }
}

// A panel shrinks as it travels, by enough to keep its corners on the bench.
table growth(move: Move) -> F64 {
  :turn(:whole, _)             => -0.24
  :flip(:whole, _) or :swap(_) => -0.12
  _                            => -0.06
}

// A move is announced before anything stirs, and is followed by a moment's rest.
const travel_start = 0.3
const travel_end = 0.94

// How far the panels have gone when `progress` of the move's time has passed.
pub fn travel_at(progress: F64) -> F64 {
  ease((progress - travel_start) / (travel_end - travel_start))
}

// Starts and ends gently.
pub fn ease(share: F64) -> F64 {
  t = share.clamp(0.0, 1.0)
  t * t * (3.0 - 2.0 * t)
}
