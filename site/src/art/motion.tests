import ../rules/grid { Facing, Spot, all_cells }

// Where the browser draws a point of the board, in percent, when it's given this pose.
fn drawn_at(pose: Pose, point: (F64, F64)) -> (F64, F64) {
  x = (point.0 - pose.pivot_x) * (pose.tilt_y * pi / 180.0).cos() * pose.scale
  y = (point.1 - pose.pivot_y) * (pose.tilt_x * pi / 180.0).cos() * pose.scale
  (cos, sin) = ((pose.spin * pi / 180.0).cos(), (pose.spin * pi / 180.0).sin())
  (pose.pivot_x + pose.slide_x + x * cos - y * sin, pose.pivot_y + pose.slide_y + x * sin + y * cos)
}

fn tip_of(spot: Spot, side: Side) -> (F64, F64) {
  (
    (F64(spot.cell.column) + 0.5 + 0.4 * F64(spot.facing.across)) * 100.0 / F64(side),
    (F64(spot.cell.row) + 0.5 + 0.4 * F64(spot.facing.along)) * 100.0 / F64(side),
  )
}

fn are_close(a: (F64, F64), b: (F64, F64)) -> Bool { (a.0 - b.0).abs() + (a.1 - b.1).abs() < 1e-6 }

test "what the player watches takes each tile to where the rules put it" (
  move: Move,
  side: Side,
  facing: Facing,
) {
  for cell in all_cells(side) {
    [part] = parts_for(move).filter(it => it.has(cell, move, side))
      else panic("the tile isn't in exactly one part")
    spot = Spot { cell, facing }
    (first, last) = (part.pose(move, travel_at(0.0), side), part.pose(move, travel_at(1.0), side))
    expect are_close(drawn_at(first, tip_of(spot, side)), tip_of(spot, side))
    expect are_close(drawn_at(last, tip_of(spot, side)), tip_of(move.carry(spot, side), side))
    (landed, percent) = (move.carry(spot, side).cell, 100.0 / F64(side))
    way = (F64(landed.column - cell.column) * percent, F64(landed.row - cell.row) * percent)
    expect are_close(first.shift_of(cell, side), (0.0, 0.0))
    expect are_close(last.shift_of(cell, side), way)
    expect last.shows_other_side() == (move is :flip(_, _) and move.lifts(cell, side))
  }
}
