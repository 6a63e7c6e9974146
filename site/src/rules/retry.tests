import ./helpers { mirror, piece, puzzle_of, topple, turn }
import ./levels { Level }
import ./moves { Move }
import ./pieces { Piece }
import ./spelling { read_puzzle, spell }

fn fish_and_bird(moves: [Move]) -> Puzzle {
  puzzle_of([piece(:fish, "A2", :right), piece(:bird, "B4", :up)], moves)
}

fn after_skipping(at: Int, whole: Puzzle) -> Retry {
  Retry.of(whole, Slip { at, mistake: :skipped })
}

// Where another go starts for a slip in each move.
fn starts(whole: Puzzle) -> List<Int> {
  List.filled_by(whole.moves.size, at => Int(after_skipping(at, whole).from))
}

test "another go starts at the slip, from where the real pieces lay" {
  retry = after_skipping(1, fish_and_bird([turn, :swap(:top_bottom), mirror]))
  expect retry.from == 1 and retry.puzzle.moves == [:swap(:top_bottom), mirror]
  expect retry.puzzle.design.pieces == [piece(:fish, "C1", :down), piece(:bird, "A2", :right)]
  expect retry.puzzle.solution == [piece(:fish, "B3", :down), piece(:bird, "D4", :left)]
}

test "with no slip, it's the whole puzzle" {
  whole = fish_and_bird([mirror, turn])
  expect Retry.of(whole, none) == Retry { from: 0, puzzle: whole }
}

test "an exchange is tried again from the earlier of its moves" {
  expect Retry.of(fish_and_bird([mirror, turn, mirror]), Slip { at: 1, mistake: :exchanged }).from
    == 1
}

test "it doesn't start where the pieces already look like the solution" {
  expect starts(fish_and_bird([turn, topple, mirror, mirror])) == [0, 1, 1, 3]
}

// Two moves leave these twins on A2 and D2, as mirror images. They still are after the swap.
test "it goes back past every move before which twins lay symmetrically" {
  twins = [piece(:fish, "A3", :down), piece(:fish, "C3", :down)]
  moves: List<Move> = [topple, :flip(:right, :left_right), :swap(:top_bottom), turn]
  expect starts(puzzle_of(twins, moves)) == [0, 1, 1, 1]
}

// The link for what's left of a puzzle, made one move at a time, if such a link would open.
fn linked_rest(level: Level, whole: Puzzle, made: Int) -> Puzzle? {
  var pieces: List<Piece> = whole.design.pieces
  for move in whole.moves[..made] { pieces = pieces.map(it => it.after(move, level.side)) }
  words = pieces.map(it => "{it.kind.name}-{it.spot.cell.name()}-{it.spot.facing.name}")
  moves = spell(level, whole).cut_last('.').1 else panic("the link has no moves")
  text = "{level.name}.{words.join("~")}.{moves.split('~').list()[made..].join("~")}"
  (try read_puzzle(text)).1
}

// A deal seldom has to go back, so the same sorts of move are also tried on a pair of twins.
test "it's the latest start that a link could have" (level: Level, seed: Int) {
  twins = Design.of([piece(:fish, "B2", :down), piece(:fish, "D2", :down)], level.side)
    else panic("the design was rejected")
  whole = each(some(level.deal(seed)), level.deal_on(twins, seed)) else return
  for at in 0..whole.moves.size {
    retry = after_skipping(at, whole)
    expect retry.from <= at and retry.puzzle.solution == whole.solution
    expect linked_rest(level, whole, retry.from) == retry.puzzle
    for later in retry.from + 1..=at { expect linked_rest(level, whole, later) is none }
  }
}
