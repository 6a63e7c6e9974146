// Plays whole rounds of dealt puzzles, and compares what the board draws with the proved rules.
import test_tabs { BrowserTab, css }
import ../playing {
  choose_badge, expect_pieces, mark, marks_for, on_cell, open_puzzle, peel, review_of, watch_moves,
}
import ../rules/grid { Cell }
import ../rules/levels { Level }
import ../rules/pieces { carry_all }
import ../rules/sheet { Sheet }
import ../rules/spelling { spell }
import ../samples { dealt_slips }

with test_tabs

// The outlines of the stones on the tile that's drawn on a cell, which no other tile shares.
fn stones_on(tab: BrowserTab, cell: Cell, side: Int) -> Text? {
  tab.attribute(css(".tile[transform^='{on_cell(cell, side)}'] > path:first-of-type"), "d")
}

fn expect_paper(tab: BrowserTab, sheet: Sheet) {
  size = 240 / sheet.side
  expect tab.count(css(".paper")) == sheet.tiles.size
  for tile in sheet.tiles {
    square = ".paper[x='{tile.spot.cell.column * size}'][y='{tile.spot.cell.row * size}']"
    expect tab.count(css(square + if tile.is_turned_over { ".back" } else { ":not(.back)" })) == 1
  }
}

test "on every mosaic, the board draws the sheet and the marks, and the glass stays on its stones" {
  set_time_limit(2m)
  dealt = dealt_slips()[each(0..dealt_slips().size)]
  (design, moves, width) = (dealt.puzzle.design.pieces, dealt.puzzle.moves, dealt.level.side)
  tab = open_puzzle(spell(dealt.level, dealt.puzzle))
  expect_pieces(tab, ".real", design, width)
  first_stones = design.map(piece => stones_on(tab, piece.spot.cell, width))

  watch_moves(tab)
  expect_paper(tab, Sheet(width).after_all(moves))
  mark(tab, marks_for(dealt.answer()))
  expect_pieces(tab, ".marks", dealt.answer(), width)
  peel(tab)
  choose_badge(tab, dealt.slip)
  for made in 0..=moves.size {
    tab.type("Moves made", "{made}")
    real = carry_all(design, moves[..made], width)
    expect_pieces(tab, ".real", real, width)
    expect real.map(piece => stones_on(tab, piece.spot.cell, width)) == first_stones
    expect tab.count(css(".tile")) == width * width
  }
}

test "partway through any move, every tile and piece is drawn once" {
  puzzle = Level.rooster.deal(1)
  tab = review_of(spell(:rooster, puzzle), marks_for(puzzle.design.pieces))
  for made in 0..puzzle.moves.size {
    tab.type("Moves made", "{made}.6")

    // Each is drawn where it lay before the move, on a panel that carries it.
    expect_pieces(tab, ".real", carry_all(puzzle.design.pieces, puzzle.moves[..made], 6), 6)
    expect_paper(tab, Sheet(6).after_all(puzzle.moves[..made]))
    expect tab.count(css(".tile")) == 36 and tab.count(css(".ghosts .piece")) == 4
  }
}
