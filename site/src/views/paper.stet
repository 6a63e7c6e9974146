// The plain paper that hides the mosaic.
import ../art/layout { cell_size }
import ../art/motion { ease }
import ../rules/grid { Side }
import ../rules/sheet { Tile }

// Each square looks the same whichever way it's turned, so it gives nothing away. The sheet's two
// sides differ a little in tone, which makes a flip easier to see.
pub view Paper(tiles: List<Tile>, side: Side) {
  live size = cell_size(side)

  for tile in tiles key tile.home {
    (x, y) = (tile.spot.cell.column * @size, tile.spot.cell.row * @size)
    <rect class="paper" class.back={tile.is_turned_over} x={x} y={y} width={@size} height={@size}/>
    <rect class="crease" fill="url(#grain)" x={x} y={y} width={@size} height={@size}/>
  }
}

// The faint print of the stones through the paper. It's drawn once, for every layer to use.
pub view Grain() {
  <svg class="layer" aria-hidden="true">
    <pattern id="grain" width="10" height="10" patternUnits="userSpaceOnUse">
      <rect x="0.7" y="0.7" width="8.6" height="8.6" rx="1.8" fill="#ffffff14"/>
    </pattern>
  </svg>
}

// Shows `children` up to a diagonal fold, with the rest of the paper folded back over them.
pub view Fold(cover: F64, children: view()) {
  // The fold is the line on which x and y add up to this, in percent.
  live fold = 200.0 * ease(cover)

  <div
    class="layer"
    style.clip-path="polygon(-200% -200%, {@fold + 200.0}% -200%, -200% {@fold + 200.0}%)"
  >
    children()
    <div
      class="layer flap"
      style.translate="{@fold - 100.0}% {@fold - 100.0}%"
      style.--fold="{100.0 - @fold / 2.0}%"
      style.opacity={min(@fold / 40.0, 1.0)}
    ></div>
  </div>
}
