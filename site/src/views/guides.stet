// The arrows, hinges and cuts that show a move.
import ../art/layout { board_size, cell_size }
import ../rules/grid { Area, Side }
import ../rules/moves { Move, Panel }

// Arrows are 100 units across, and are drawn for a move that goes left to right or clockwise.
table arrow(move: Move) -> Str {
  :flip(_, _) => "M-30 14 C-24 -30 24 -30 30 14 M17 3 L30 15 L39 0 M-17 3 L-30 15 L-39 0 M0 -38 v6 M0 -4 v8 M0 18 v8"
  :turn(_, _) => "M0 28 A28 28 0 1 1 28 2 M15 -8 L28 5 L40 -9"
  :swap(_)    => "M-30 -15 H30 M17 -28 L30 -15 L17 -2 M30 15 H-30 M-17 2 L-30 15 L-17 28"
}

table arrow_transform(move: Move) -> Str {
  :flip(_, :top_bottom) or :swap(:top_bottom) => "rotate(90)"
  :turn(_, :counterclockwise)                 => "scale(-1 1)"
  else                                        => "scale(1)"
}

fn in_units(area: Area, side: Side) -> Area {
  size = cell_size(side)
  Area {
    left: area.left * size,
    top: area.top * size,
    right: area.right * size,
    bottom: area.bottom * size,
  }
}

fn outline(box: Area) -> Text {
  "M{box.left} {box.top} H{box.right} V{box.bottom} H{box.left} Z"
}

// The line that a flip hinges on, or that a swap cuts along.
fn midline(move: Move, box: Area) -> Text {
  match move {
    :flip(_, :left_right) | :swap(:left_right) =>
      "M{(box.left + box.right) / 2} {box.top} V{box.bottom}"
    :flip(_, :top_bottom) | :swap(:top_bottom) =>
      "M{box.left} {(box.top + box.bottom) / 2} H{box.right}"
    :turn(_, _) => ""
  }
}

// Announces a move on the board. It fades in, and then out again as the panels begin to travel.
pub view Guide(move: Move, progress: F64, travel: F64, side: Side) {
  live box = in_units(move.panel().area(side), side)

  <svg
    class="layer guide"
    viewBox="0 0 {board_size} {board_size}"
    aria-hidden="true"
    style.opacity={min(progress * 16.0, 1.0 - travel * 9.0).clamp(0.0, 1.0)}
  >
    if move.panel() != :whole {
      <path class="shade" d="{outline(in_units(Panel.whole.area(side), side))} {outline(@box)}"/>
      <path class="cut" d={outline(@box)}/>
    }
    <path class={if move is :swap(_) { "cut" } else { "hinge" }} d={midline(move, @box)}/>
    <g transform="translate({(@box.left + @box.right) / 2} {(@box.top + @box.bottom) / 2}) scale(0.42)">
      <circle r="58"/>
      <path class="arrow" d={arrow(move)} transform={arrow_transform(move)}/>
    </g>
  </svg>
}

// A small picture of a move: the panel that it lifts, and then its arrow.
pub view MoveIcon(move: Move, side: Side) {
  live box = in_units(move.panel().area(side), side)

  <svg class="move-icon" viewBox="0 0 520 240" aria-hidden="true">
    <rect width="240" height="240" rx="16"/>
    <path class="lifted" d={outline(@box)}/>
    <path class="seam" d={midline(move, @box)}/>
    <g transform="translate(410 120) scale(2.5)">
      <path class="arrow" d={arrow(move)} transform={arrow_transform(move)}/>
    </g>
  </svg>
}
