import ./helpers { mirror, piece, puzzle_of, topple, turn }
import ./review { judge }

test "every level deals its own pieces and number of moves" (level: Level, seed: Int) {
  puzzle = level.deal(seed)
  expect puzzle.design.side == level.side
  expect puzzle.design.pieces.map(it => it.kind) == level.kinds()
  expect puzzle.moves.size == [1, 2, 3, 3, 3, 4, 4, 6][Int(level)]
  expect judge(puzzle, puzzle.solution) == :solved
}

fn in_words(move: Move) -> Text {
  part = match move.panel() {
    :whole => "sheet"
    :middle => "middle"
    :left | :right | :top | :bottom => "half"
    else => "quarter"
  }

  match move {
    :flip(_, _) => "flip {part}"
    :turn(_, _) => "turn {part}"
    :swap(_) => "swap"
  }
}

test "every level deals the moves that its lesson speaks of" (level: Level, seed: Int) {
  expect level.deal(seed).moves.map(move => in_words(move)).sorted().join(", ") == match level {
    :sailboat => "flip sheet"
    :teapot => "flip sheet, turn sheet"
    :snail => "flip sheet, flip sheet, turn sheet"
    :lighthouse => "flip sheet, swap, turn sheet"
    :cat => "flip half, flip sheet, turn sheet"
    :whale => "flip sheet, swap, turn quarter, turn sheet"
    :mountain => "flip half, flip sheet, turn middle, turn sheet"
    :rooster => "flip half, flip quarter, flip sheet, swap, turn quarter, turn sheet"
  }
}

test "a level isn't the same puzzle each time" {
  for level in Level.all {
    solutions = Set.of(List.filled_by(20, seed => level.deal(seed).solution))
    expect solutions.size >= 12
  }
}

test "no move is undone by the one after it" (level: Level, seed: Int) {
  moves = level.deal(seed).moves
  for i in 1..moves.size { expect moves[i] != moves[i - 1].undoing() }
}

test "a puzzle that can be won without turning the tips isn't dealt, but one with an exchange is" {
  along_the_hinge = [piece(:fish, "A2", :up), piece(:bird, "B4", :down)]
  expect not Level.teapot.may_deal(puzzle_of(along_the_hinge, [mirror, turn]))
  expect Level.teapot.may_deal(puzzle_of(along_the_hinge, [topple, turn]))

  twins = [piece(:fish, "A1", :right), piece(:fish, "C2", :down), piece(:bee, "B4", :left)]
  expect Level.whale.may_deal(puzzle_of(twins, [
    :turn(:top_left, :clockwise),
    :swap(:left_right),
    topple,
  ]))
}

test "The Sailboat's fish points along the hinge in some deals, and across it in others" {
  deals = List.filled_by(100, seed => Level.sailboat.deal(seed))
  along = deals.count(it => it.solution[0].spot.facing == it.design.pieces[0].spot.facing)
  expect 25 <= along <= 75
}

test "a design of the player's own is played even if every puzzle on it forgives a slip" {
  // A lone piece in the middle goes the same way whether the middle turns, or the whole sheet.
  design = Design.of([piece(:bee, "C3", :left)], 6) else panic("the design was rejected")
  puzzle = Level.mountain.deal_on(design, 1) else panic("no moves were found")
  expect not Level.mountain.may_deal(puzzle)
}

test "moves are found for a lone piece of the player's own, wherever it lies" {
  for level in [Level.sailboat, Level.teapot, Level.cat, Level.whale, Level.rooster] {
    for cell in all_cells(level.side) {
      lone = Piece { kind: :bee, spot: Spot { cell, facing: :left } }
      design = Design.of([lone], level.side) else panic("the design was rejected")
      expect level.deal_on(design, 1)?.design == design
    }
  }
}

test "the search ends when no move can bring a piece into the middle that's to be turned" {
  corner = Design.of([piece(:bee, "A1", :left)], 6) else panic("the design was rejected")
  expect Level.mountain.deal_on(corner, 1) is none
}
