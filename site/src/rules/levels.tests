import ./helpers { piece }
import ./review { judge }

test "every level deals its own pieces and number of moves" (level: Level, seed: Int) {
  puzzle = level.deal(seed)
  expect puzzle.design.side == level.side
  expect puzzle.design.pieces.map(it => it.kind) == level.kinds()
  expect puzzle.moves.size == [1, 2, 3, 3, 3, 4, 4, 6][Int(level)]
  expect judge(puzzle, puzzle.solution) == :solved
}

test "a level isn't the same puzzle each time" {
  for level in Level.all {
    solutions = Set.of(List.filled_by(20, seed => level.deal(seed).solution))
    expect solutions.size >= 12
  }
}

test "no move is undone by the one after it" (level: Level, seed: Int) {
  moves = level.deal(seed).moves
  for i in 1..moves.size { expect moves[i] != moves[i - 1].undoing() }
}

test "moves are found for a lone piece of the player's own, wherever it lies" {
  for level in [Level.sailboat, Level.teapot, Level.cat, Level.whale, Level.rooster] {
    for cell in all_cells(level.side) {
      lone = Piece { kind: :bee, spot: Spot { cell, facing: :left } }
      design = Design.of([lone], level.side) else panic("the design was rejected")
      expect level.deal_on(design, 1)?.design == design
    }
  }
}

test "the search ends when no move can bring a piece into the middle that's to be turned" {
  corner = Design.of([piece(:bee, "A1", :left)], 6) else panic("the design was rejected")
  expect Level.mountain.deal_on(corner, 1) is none
}
