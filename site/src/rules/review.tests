import ./helpers { cell, mirror, piece, puzzle_of, topple, turn }
import ./pieces { carry_all }

const fish_and_bird = [piece(:fish, "A2", :right), piece(:bird, "B4", :up)]

// The fish goes by D2 to C4, pointing up, and the bird by C4 to A3, pointing right.
fn judge_flip_and_turn(answer: [Piece]) -> Verdict {
  judge(puzzle_of(fish_and_bird, [mirror, turn]), answer)
}

test "the right answer is solved in any order" {
  expect judge_flip_and_turn([piece(:bird, "A3", :right), piece(:fish, "C4", :up)]) == :solved
}

test "a skipped move is named when it gives the whole answer" {
  expect judge_flip_and_turn([piece(:fish, "C1", :down), piece(:bird, "A2", :right)])
    == :slipped([Slip { at: 0, mistake: :skipped }])
  expect judge_flip_and_turn([piece(:fish, "D2", :left), piece(:bird, "C4", :up)])
    == :slipped([Slip { at: 1, mistake: :skipped }])
}

test "a skip that explains only part of the answer isn't named" {
  skipped_fish = piece(:fish, "C1", :down)
  expect judge_flip_and_turn([skipped_fish, piece(:bird, "A3", :right)]) == :unexplained
  expect judge_flip_and_turn([skipped_fish, piece(:bird, "A2", :left)]) == :unexplained
  expect judge_flip_and_turn([skipped_fish]) == :unexplained
}

test "when several slips give the answer, all are named" {
  expect judge_flip_and_turn([piece(:fish, "B1", :down), piece(:bird, "D2", :left)]) == :slipped([
    Slip { at: 0, mistake: :other_way },
    Slip { at: 1, mistake: :other_way },
    Slip { at: 0, mistake: :exchanged },
  ])
  expect judge(puzzle_of(fish_and_bird, [turn, turn]), carry_all(fish_and_bird, [turn], 4))
    == :slipped([Slip { at: 0, mistake: :skipped }, Slip { at: 1, mistake: :skipped }])
}

test "an answer that's the solution flipped is told so, and no move is blamed" {
  expect judge_flip_and_turn([piece(:fish, "B4", :up), piece(:bird, "D3", :left)])
    == :reoriented(:left_right)
}

test "twins may be marked either way round" {
  twins = puzzle_of([piece(:fish, "A1", :up), piece(:fish, "B1", :left)], [topple])
  expect judge(twins, [piece(:fish, "B4", :left), piece(:fish, "A4", :down)]) == :solved
  expect judge(twins, [piece(:fish, "B4", :down), piece(:fish, "A4", :left)]) == :unexplained
}

test "each piece is found right, pointing the wrong way, or missed" {
  solution = [piece(:fish, "A1", :up), piece(:fish, "B1", :left), piece(:bird, "C1", :up)]
  answer = [piece(:fish, "B1", :down), piece(:fish, "D4", :up), piece(:bird, "C1", :up)]
  expect solution.map(it => finding_for(it, solution, answer))
    == [:wrong_cell([cell("D4")]), :wrong_way(:down), :right]
}
