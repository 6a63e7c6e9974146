import ./rules/levels { Level }
import ./rules/moves { Panel }
import ./rules/pieces { carry_all, look_alike }
import ./rules/puzzle { Puzzle }
import ./rules/review { judge }

// Words that only one sort's sentence has.
table telltale(mistake: Mistake) -> Str {
  :skipped     => "Leaving out"
  :other_way   => "the other way"
  :tips        => "Not turning the tips"
  :flipped     => "for a flip"
  :whole_sheet => "on the whole sheet"
  :exchanged   => "Exchanging"
}

// The move numbers in those sentences of `text` that have this phrase.
fn numbers_in(text: Str, phrase: Str) -> List<Int> {
  sentences = text.split('.').list().filter(sentence => sentence.contains(phrase))
  sentences.flat_map(
    sentence => sentence.replace(",", "").words().list().filter_map(word => word.to_int())
  )
}

// A plain model of where the pieces land after one mistake, or none if that move has no such one.
fn answer_with(puzzle: Puzzle, mistake: Mistake, at: Int) -> List<Piece>? {
  (moves, side) = (puzzle.moves, puzzle.design.side)
  if mistake == :tips and moves[at] is not :swap(_) {
    var pieces = carry_all(puzzle.design.pieces, moves[..at], side)
    for edit piece in pieces { piece.spot.cell = piece.after(moves[at], side).spot.cell }
    return carry_all(pieces, moves[at + 1..], side)
  }

  stand_in: List<Move> = match (mistake, moves[at]) {
    (:skipped, _) => []
    (:other_way, move) => [move.other_way()]
    (:flipped, :swap(way)) => [:flip(:whole, way)]
    (:whole_sheet, :flip(panel, way)) if panel != :whole => [:flip(:whole, way)]
    (:whole_sheet, :turn(panel, spin)) if panel != :whole => [:turn(:whole, spin)]
    (:exchanged, move) => [try moves.get(at + 1), move]
    else => return none
  }

  carry_all(
    puzzle.design.pieces,
    moves[..at] + stand_in + moves[at + max(1, stand_in.size)..],
    side,
  )
}

fn numbers_giving(answer: [Piece], answers: [List<Piece>?]) -> List<Int> {
  List
    .filled_by(answers.size, at => at + 1)
    .filter(n => answers[n - 1] is some(given) and look_alike(given, answer))
}

test "the review's sentences name just the moves that give the answer, each for its own mistake" {
  set_time_limit(2m)
  var named_with_another = Set<Mistake>()
  for level in Level.all {
    for seed in 0..40 {
      puzzle = level.deal(seed)
      by_sort = Mistake.all.map(
        mistake => List.filled_by(puzzle.moves.size, at => answer_with(puzzle, mistake, at))
      )
      slipped = by_sort.flat_map(answers => answers.filter_map(answer => answer))
      for answer in slipped + [puzzle.solution, level.deal(seed + 1).solution] {
        text = explanation(judge(puzzle, answer))
        is_right = look_alike(answer, puzzle.solution)
        for i, mistake in Mistake.all {
          named = numbers_in(text, telltale(mistake))
          giving = numbers_giving(answer, by_sort[i])
          if is_right and level != :sailboat and mistake != :exchanged { expect giving == [] }
          expected = if mistake == :exchanged { giving.flat_map(n => [n, n + 1]) } else { giving }
          expect named == if is_right { [] } else { expected }
          if 0 < named.size < numbers_in(text, "gives exactly").size {
            named_with_another.add(mistake)
          }
        }
      }
    }
  }

  // Such answers are rare, and they're the ones in which a slip could go under the wrong sort.
  expect [Mistake.skipped, :other_way, :exchanged].all(sort => named_with_another.has(sort))
}

test "each panel is called by its own name" {
  expect Panel.all.map(panel => (panel, move_name(:flip(panel, :left_right)))) == [
    (:whole, "Flip the sheet left to right"),
    (:left, "Flip the left half left to right"),
    (:right, "Flip the right half left to right"),
    (:top, "Flip the top half left to right"),
    (:bottom, "Flip the bottom half left to right"),
    (:top_left, "Flip the top left quarter left to right"),
    (:top_right, "Flip the top right quarter left to right"),
    (:bottom_left, "Flip the bottom left quarter left to right"),
    (:bottom_right, "Flip the bottom right quarter left to right"),
    (:middle, "Flip the middle left to right"),
  ]
}
