// Draws a sheet partway through a move, with a layer for each part that moves by itself.
import ../art/layout { board_size }
import ../art/motion { Part, eye_height, parts_for }
import ../rules/grid { Side }
import ../rules/moves { Move }

// `contents` draws what lies on one part, as it lay before the move.
pub view Panels(move: Move?, travel: F64, side: Side, contents: view(Part)) {
  for part in parts_for(move) {
    pose = part.pose(move, travel, side)
    <div
      class="layer panel panel-{part.name}"
      class.other-side={pose.shows_other_side()}
      style.transform-origin="{pose.pivot_x}% {pose.pivot_y}%"
      style.transform="translate({pose.slide_x}%, {pose.slide_y}%) scale({pose.scale}) perspective({eye_height}cqw) rotateX({pose.tilt_x}deg) rotateY({pose.tilt_y}deg) rotate({pose.spin}deg)"
      style.--height={pose.height}
      style.--brightness={pose.brightness()}
    >
      <svg class="layer" viewBox="0 0 {board_size} {board_size}">contents(part)</svg>
    </div>
  }
}
