// The tiles of a mosaic.
import ../art/layout { cell_size, tile_placement }
import ../art/stones { Patch, tile_patches }
import ../rules/grid { Cell }
import ../rules/levels { Level }
import ../rules/sheet { Tile }

pub view Tiles(level: Level, tiles: List<Tile>) {
  for tile in tiles key tile.home {
    <g class="tile" transform={tile_placement(tile, level.side)}>
      <Stones level={level} home={tile.home}/>
    </g>
  }
}

view Stones(level: Level, home: Cell) {
  live size = cell_size(level.side)

  <rect fill="#4d4640" x={-@size / 2} y={-@size / 2} width={@size} height={@size}/>
  <rect fill="#988e7f" x={1 - @size / 2} y={1 - @size / 2} width={@size - 2} height={@size - 2}/>
  <Patches patches={tile_patches(level, home)}/>
}

pub view Patches(patches: List<Patch>) {
  for i, patch in patches key i { <path fill={patch.color} d={patch.path}/> }
}
