// Turns a picture into SVG paths. Stones of one color share a path, which keeps the drawing small.
import random { Rng }
import ../rules/grid { Cell }
import ../rules/levels { Level }
import ./layout { cell_size }
import ./pictures { Stone, stone_at, stones_across }

pub data Patch { color: Literal, path: Text }

// The stones of a tile stop short of its edges, so that the grid of tiles can be seen.
const tile_margin = 1.1

// The stones of the tile that was first laid at `home`, around the origin. They look cut by hand,
// and the same way every time.
pub fn tile_patches(level: Level, home: Cell) -> List<Patch> {
  count = stones_across / level.side
  reach = F64(cell_size(level.side)) / 2.0 - tile_margin
  size = 2.0 * reach / F64(count)

  var rng = random.stream(Int(level), home.row * level.side + home.column)
  var paths = Map<Stone, Text>(), lighter = "", darker = ""
  for row in 0..count {
    for column in 0..count {
      outline = rough_square(F64(column) * size - reach, F64(row) * size - reach, size, edit rng)
      stone = stone_at(level, home.column * count + column, home.row * count + row)
      paths.get_or_insert(stone, "").add(outline)
      match rng.below(4) {
        0 => lighter.add(outline)
        1 => darker.add(outline)
        else => {}
      }
    }
  }

  as_patches(paths)
    + [Patch { color: "#ffffff1f", path: lighter }, Patch { color: "#2a1a0014", path: darker }]
}

fn rough_square(left: F64, top: F64, size: F64, edit rng: Rng) -> Text {
  corners = [(0.05, 0.05), (0.95, 0.05), (0.95, 0.95), (0.05, 0.95)].map(((across, down)) => {
    x = left + size * (across + (rng.float() - 0.5) * 0.08)
    y = top + size * (down + (rng.float() - 0.5) * 0.08)
    "{x.to_fixed(1)} {y.to_fixed(1)}"
  })

  "M{corners.join(" ")}Z"
}

// The whole picture, with one unit for each stone.
pub fn thumbnail_patches(level: Level) -> List<Patch> {
  var paths = Map<Stone, Text>()
  for row in 0..stones_across {
    for column in 0..stones_across {
      paths.get_or_insert(stone_at(level, column, row), "").add("M{column} {row}h1v1h-1Z")
    }
  }

  as_patches(paths)
}

fn as_patches(paths: Map<Stone, Text>) -> List<Patch> {
  paths.map((stone, path) => Patch { color: stone.color, path })
}
