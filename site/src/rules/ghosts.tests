import ./levels { Level }
import ./pieces { look_alike }
import ./review { judge }
import ./slips { Mistake }

test "ghosts part from the pieces at the slip, and end on an answer that's blamed on it" (
  level: Level,
  seed: Int,
  mistake: Mistake,
) {
  puzzle = level.deal(seed)
  for at in 0..puzzle.moves.size {
    slip = Slip { at, mistake }
    if not slip.is_possible_in(puzzle.moves) { continue }
    ghosts = Ghosts.making(slip, puzzle)
    is_harmless = look_alike(ghosts.after(puzzle.moves.size), puzzle.solution)
    if is_harmless {
      expect mistake == :exchanged or (level == :sailboat and mistake == :tips)
    }

    for made in 0..=puzzle.moves.size {
      real = carry_all(puzzle.design.pieces, puzzle.moves[..made], level.side)
      if mistake == :exchanged and made == at + 1 {
        later_first = puzzle.moves[..at] + [puzzle.moves[at + 1]]
        expect ghosts.after(made) == carry_all(puzzle.design.pieces, later_first, level.side)
      } else {
        expect look_alike(ghosts.after(made), real) == (made <= at or is_harmless)
      }
    }

    expect judge(puzzle, ghosts.after(puzzle.moves.size)).slips().has(slip) != is_harmless
  }
}

test "ghosts that are traced back from any answer end on it" (level: Level, seed: Int, other: Int) {
  puzzle = level.deal(seed)
  answer = level.deal(other).solution
  expect Ghosts.traced_back(answer, puzzle).after(puzzle.moves.size) == answer
}
