// Plays whole rounds of dealt puzzles, and compares what the board draws with the proved rules.
import test_tabs { BrowserTab, css }
import ./playing { mark, marks_for, open_puzzle, peel, review_of, watch_moves }
import ./rules/grid { Cell }
import ./rules/levels { Level }
import ./rules/pieces { Piece, carry_all }
import ./rules/puzzle { Puzzle }
import ./rules/sheet { Sheet }
import ./rules/slips { Mistake, Slip, follow }
import ./rules/spelling { spell }
import ./wording { badge_text }

with test_tabs

// The board is 240 units across.
fn on_cell(cell: Cell, side: Int) -> Text {
  "translate({(2 * cell.column + 1) * 120 / side} {(2 * cell.row + 1) * 120 / side})"
}

fn expect_pieces(tab: BrowserTab, layer: Str, pieces: [Piece], side: Int) {
  expect tab.count(css("{layer} .piece")) == pieces.size
  for piece in pieces {
    place = "{on_cell(piece.spot.cell, side)} rotate({piece.spot.facing.degrees})"
    expect tab.count(css("{layer} .piece[transform='{place}'] .glass-{piece.kind.name}")) == 1
  }
}

// The outlines of the stones on the tile that's drawn on a cell, which no other tile shares.
fn stones_on(tab: BrowserTab, cell: Cell, side: Int) -> Text? {
  tab.attribute(css(".tile[transform^='{on_cell(cell, side)}'] > path:first-of-type"), "d")
}

fn expect_paper(tab: BrowserTab, sheet: Sheet) {
  size = 240 / sheet.side
  expect tab.count(css(".paper")) == sheet.tiles.size
  for tile in sheet.tiles {
    square = ".paper[x='{tile.spot.cell.column * size}'][y='{tile.spot.cell.row * size}']"
    expect tab.count(css(square + if tile.is_turned_over { ".back" } else { ":not(.back)" })) == 1
  }
}

// Gives the answer that the slip leads to, and then steps through the replay.
fn play_with_slip(level: Level, puzzle: Puzzle, slip: Slip) {
  (design, moves, side) = (puzzle.design.pieces, puzzle.moves, level.side)
  tab = open_puzzle(spell(level, puzzle))
  expect_pieces(tab, ".real", design, side)
  first_stones = design.map(piece => stones_on(tab, piece.spot.cell, side))

  watch_moves(tab)
  expect_paper(tab, Sheet(side).after_all(moves))
  steps = slip.applied_to(moves)
  answer = follow(design, steps, side)
  mark(tab, marks_for(answer))
  expect_pieces(tab, ".marks", answer, side)
  peel(tab)
  expect_pieces(tab, ".ghosts", answer, side)

  tab.click("Move {slip.at + 1}: {badge_text(slip.mistake)}")
  for made in 0..=moves.size {
    tab.type("Moves made", "{made}")
    real = carry_all(design, moves[..made], side)
    expect_pieces(tab, ".real", real, side)
    expect_pieces(tab, ".ghosts", follow(design, steps[..made], side), side)
    expect real.map(piece => stones_on(tab, piece.spot.cell, side)) == first_stones
    expect tab.count(css(".tile")) == side * side
  }

  tab.close()
}

test "on every mosaic, the glass stays on its stones, and the ghosts part at the slip" {
  set_time_limit(2m)
  for level in Level.all {
    puzzle = level.deal(1)
    mistake = Mistake.all[Int(level) % 2]
    play_with_slip(level, puzzle, Slip { at: Int(level) / 2 % puzzle.moves.size, mistake })
  }
}

test "on the largest mosaic, the ghosts make each of the other sorts of slip" {
  set_time_limit(2m)
  puzzle = Level.rooster.deal(1)
  mistake = each(Mistake.tips, Mistake.flipped, Mistake.whole_sheet, Mistake.exchanged)
  slips = List.filled_by(puzzle.moves.size, at => Slip { at, mistake })
  harmful = slips.first_where(slip => {
    slip.is_possible_in(puzzle.moves)
      and follow(puzzle.design.pieces, slip.applied_to(puzzle.moves), 6) != puzzle.solution
  })

  play_with_slip(:rooster, puzzle, harmful else panic("no such slip gives a wrong answer"))
}

test "partway through any move, every tile and piece is drawn once" {
  puzzle = Level.rooster.deal(1)
  tab = review_of(spell(:rooster, puzzle), marks_for(puzzle.design.pieces))
  for made in 0..puzzle.moves.size {
    tab.type("Moves made", "{made}.6")

    // Each is drawn where it lay before the move, on a panel that carries it.
    expect_pieces(tab, ".real", carry_all(puzzle.design.pieces, puzzle.moves[..made], 6), 6)
    expect_paper(tab, Sheet(6).after_all(puzzle.moves[..made]))
    expect tab.count(css(".tile")) == 36 and tab.count(css(".ghosts .piece")) == 4
  }
}
