// Draws the sheet with a letter for each tile. Those that are turned over are capitals.
fn letters(sheet: Sheet) -> Text {
  names = all_cells(4).map(cell => {
    tile = sheet.tiles.first_where(it => it.spot.cell == cell) else panic("there's a hole")
    first = if tile.is_turned_over { 65 } else { 97 }
    "{Char(u8(first + tile.home.row * 4 + tile.home.column))}"
  })

  names.chunks(4).map(row => row.join("")).join(" ")
}

test "each kind of move rearranges the tiles as it would real ones" {
  sheet = Sheet(4)
  expect letters(sheet) == "abcd efgh ijkl mnop"
  expect letters(sheet.after(:flip(:whole, :left_right))) == "DCBA HGFE LKJI PONM"
  expect letters(sheet.after(:flip(:left, :top_bottom))) == "MNcd IJgh EFkl ABop"
  expect letters(sheet.after(:turn(:whole, :clockwise))) == "miea njfb okgc plhd"
  expect letters(sheet.after(:turn(:middle, :counterclockwise))) == "abcd egkh ifjl mnop"
  expect letters(sheet.after(:swap(:top_bottom))) == "ijkl mnop abcd efgh"
}

test "a tile that's flipped twice is the right way up again" {
  sheet = Sheet(4).after_all([:flip(:top, :left_right), :flip(:left, :top_bottom)])
  expect letters(sheet) == "MNBA IJFE hgkl dcop"
}

test "every cell has exactly one tile, whatever the moves" (side: Side, moves: List<Move>) {
  sheet = Sheet(side).after_all(moves)
  for cell in all_cells(side) {
    expect sheet.tiles.count(tile => tile.spot.cell == cell) == 1
  }
}

test "undoing the moves restores the sheet" (side: Side, moves: List<Move>) {
  undoing = moves.reversed().map(move => move.undoing())
  expect Sheet(side).after_all(moves).after_all(undoing) == Sheet(side)
}

test "a piece stays on the tile that it started on" (
  side: Side,
  facing: Facing,
  moves: List<Move>,
) {
  for tile in Sheet(side).after_all(moves).tiles {
    piece = Piece { kind: :fish, spot: Spot { cell: tile.home, facing } }
    expect piece.after_all(moves, side).spot.cell == tile.spot.cell
  }
}
