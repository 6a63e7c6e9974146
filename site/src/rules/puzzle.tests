import ./helpers { mirror, piece, turn }

fn try_moves(moves: [Move]) -> Puzzle? {
  design = try Design.of([piece(:fish, "A2", :right), piece(:bird, "B4", :up)], 4)
  Puzzle.of(design, moves)
}

test "the solution has every move made, in order" {
  expect try_moves([mirror, turn])?.solution
    == [piece(:fish, "C4", :up), piece(:bird, "A3", :right)]
  expect try_moves([turn, mirror])?.solution
    == [piece(:fish, "B1", :down), piece(:bird, "D2", :left)]
}

test "a move that touches no piece is unfair, since skipping it wouldn't show" {
  expect try_moves([:flip(:right, :left_right), turn]) is none
  expect try_moves([:flip(:left, :left_right), turn]) is not none
}

test "moves that bring the pieces back to the start are no puzzle" {
  expect try_moves([]) is none
  expect try_moves([mirror, mirror]) is none
}

test "a panel whose pieces are symmetric can't be flipped, though the design is sound" {
  twins = [piece(:fish, "A1", :right), piece(:fish, "B1", :left)]
  design = Design.of(twins, 4) else panic("the design was rejected")
  expect Puzzle.of(design, [:flip(:left, :left_right), turn]) is none
  expect Puzzle.of(design, [:flip(:left, :top_bottom), turn]) is not none
}

test "a panel can't be turned if either way would look the same" {
  twins = [piece(:fish, "A1", :up), piece(:fish, "B2", :down)]
  design = Design.of(twins, 4) else panic("the design was rejected")
  expect Puzzle.of(design, [:turn(:top_left, :clockwise)]) is none
}
