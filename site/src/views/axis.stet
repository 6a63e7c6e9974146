// Shows the symmetry that a design in the workshop is rejected for.
import ../rules/design { Symmetry }
import ../workshop

// Each is drawn on a square from -1 to 1. A turn has no axis, so it gets a ring around its pivot.
table axis(symmetry: Symmetry) -> Str {
  :left_right       => "M0 -1.04 V1.04"
  :top_bottom       => "M-1.04 0 H1.04"
  :falling_diagonal => "M-1.03 -1.03 L1.03 1.03"
  :rising_diagonal  => "M-1.03 1.03 L1.03 -1.03"
  else              => "M0 -0.2 A0.2 0.2 0 0 1 0 0.2 A0.2 0.2 0 0 1 0 -0.2"
}

pub view Axis() {
  if workshop.flaw is some(:symmetric(symmetry)) {
    <svg class="layer axis" viewBox="-1 -1 2 2" aria-hidden="true">
      <path d={axis(symmetry)} fill="none" stroke="#fff" stroke-width="0.05"/>
      <path
        d={axis(symmetry)}
        fill="none"
        stroke="#c2182b"
        stroke-width="0.025"
        stroke-dasharray="0.06 0.04"
      />
    </svg>
  }
}
