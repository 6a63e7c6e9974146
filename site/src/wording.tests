import ./rules/levels { Level }
import ./rules/moves { Panel }
import ./rules/pieces { carry_all, look_alike }
import ./rules/puzzle { Puzzle }
import ./rules/review { judge }

// The move numbers in those sentences of `text` that begin with `opening`.
fn numbers_in(text: Str, opening: Str) -> List<Int> {
  sentences = text.split('.').list().filter(sentence => sentence.trim().starts_with(opening))
  sentences.flat_map(sentence => sentence.words().list().filter_map(word => word.to_int()))
}

// For each move, where the pieces land if `stand_in` is made in its place.
fn answers_with(puzzle: Puzzle, stand_in: fn(Move) -> List<Move>) -> List<List<Piece>> {
  List.filled_by(puzzle.moves.size, at => {
    moves = puzzle.moves[..at] + stand_in(puzzle.moves[at]) + puzzle.moves[at + 1..]
    carry_all(puzzle.design.pieces, moves, puzzle.design.side)
  })
}

fn numbers_giving(answer: [Piece], answers: [List<Piece>]) -> List<Int> {
  List.filled_by(answers.size, at => at + 1).filter(n => look_alike(answers[n - 1], answer))
}

test "the review's sentences name just the moves that give the answer, each for its own mistake" {
  var with_both_kinds = 0
  for level in Level.all {
    for seed in 0..40 {
      puzzle = level.deal(seed)
      skipping = answers_with(puzzle, _ => [])
      reversing = answers_with(puzzle, move => [move.other_way()])
      for answer in skipping + reversing + [puzzle.solution, level.deal(seed + 1).solution] {
        text = explanation(judge(puzzle, answer))
        (left_out, reversed) = (numbers_in(text, "Leaving out"), numbers_in(text, "Making"))
        expect left_out == numbers_giving(answer, skipping)
        expect reversed == numbers_giving(answer, reversing)
        if not left_out.is_empty() and not reversed.is_empty() { with_both_kinds += 1 }
      }
    }
  }

  // Such answers are rare, and they're the ones in which a slip could go under the wrong kind.
  expect with_both_kinds > 0
}

test "each panel is called by its own name" {
  expect Panel.all.map(panel => (panel, move_name(:flip(panel, :left_right)))) == [
    (:whole, "Flip the sheet left to right"),
    (:left, "Flip the left half left to right"),
    (:right, "Flip the right half left to right"),
    (:top, "Flip the top half left to right"),
    (:bottom, "Flip the bottom half left to right"),
    (:top_left, "Flip the top left quarter left to right"),
    (:top_right, "Flip the top right quarter left to right"),
    (:bottom_left, "Flip the bottom left quarter left to right"),
    (:bottom_right, "Flip the bottom right quarter left to right"),
    (:middle, "Flip the middle left to right"),
  ]
}
