import ../rules/grid { all_cells }

fn count_stones(patches: [Patch]) -> Int {
  patches
    .filter(patch => Stone.all.any(stone => stone.color == patch.color))
    .sum(patch => patch.path.bytes.count(byte => byte == 'M'))
}

test "a level's tiles have all of its picture's stones between them" {
  for level in Level.all {
    expect all_cells(level.side).sum(home => count_stones(tile_patches(level, home))) == 24 * 24
  }
}

test "a tile shows its own part of the picture" {
  sun = Stone.ochre.color
  expect tile_patches(:sailboat, Cell { column: 3, row: 0 }).any(patch => patch.color == sun)
  expect not tile_patches(:sailboat, Cell { column: 0, row: 3 }).any(patch => patch.color == sun)
}
