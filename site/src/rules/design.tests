import ./grid { Cell, Facing, Spot }
import ./helpers { piece }

fn flaw_in_twins(first: Str, facing: Facing, second: Str, other_facing: Facing) -> Flaw? {
  flaw_in([piece(:fish, first, facing), piece(:fish, second, other_facing)], 4)
}

test "twins that mirror each other are rejected" {
  expect flaw_in_twins("A2", :right, "D2", :left) == some(:symmetric(:left_right))
  expect flaw_in_twins("B1", :left, "B4", :left) == some(:symmetric(:top_bottom))
  expect flaw_in_twins("C1", :up, "A3", :left) == some(:symmetric(:falling_diagonal))
  expect flaw_in_twins("A2", :up, "C4", :right) == some(:symmetric(:rising_diagonal))
  expect flaw_in_twins("A2", :up, "D3", :down) == some(:symmetric(:half_turn))
}

test "a pinwheel is rejected" {
  pinwheel = [
    piece(:bee, "B1", :up),
    piece(:bee, "D2", :right),
    piece(:bee, "C4", :down),
    piece(:bee, "A3", :left),
  ]

  expect Design.of(pinwheel, 4) is none
}

test "a different direction, kind or size of sheet is enough to break a symmetry" {
  expect flaw_in_twins("A2", :right, "D2", :right) is none
  expect flaw_in([piece(:fish, "A2", :right), piece(:bird, "D2", :left)], 4) is none
  expect flaw_in([piece(:fish, "A2", :right), piece(:fish, "D2", :left)], 6) is none
}

test "a design needs a piece, and a cell on the sheet for each" {
  expect flaw_in([], 4) == some(:empty)
  expect flaw_in([piece(:fish, "E1", :up)], 4) == some(:off_the_sheet)
  expect flaw_in_twins("A2", :right, "A2", :up) == some(:crowded)
}

// The eight ways that a sheet can lie, reached without the table of symmetries.
fn ways_to_lie(pieces: [Piece]) -> List<List<Piece>> {
  var ways = List<List<Piece>>(), moves = List<Move>()
  for _ in 0..4 {
    ways.push(carry_all(pieces, moves, 4))
    ways.push(carry_all(pieces, moves + [Move.flip(:whole, :top_bottom)], 4))
    moves.push(:turn(:whole, :counterclockwise))
  }

  ways
}

fn numbered_fish(number: Int) -> Piece {
  cell = Cell { column: number / 4 % 4, row: number / 16 }
  Piece { kind: :fish, spot: Spot { cell, facing: Facing.all[number % 4] } }
}

test "a pair of twins is accepted just when it looks different all eight ways up" {
  for first in 0..64 {
    for second in 0..first - first % 4 {
      twins = [numbered_fish(first), numbered_fish(second)]
      ways = ways_to_lie(twins)
      is_telling = ways.all(way => ways.count(other => look_alike(way, other)) == 1)
      expect (Design.of(twins, 4) is not none) == is_telling
    }
  }
}
