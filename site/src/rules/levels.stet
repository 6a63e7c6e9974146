// The eight mosaics, and how a fresh puzzle is dealt for each. The dealer only proposes. Whether a
// design or a puzzle is fair is for `Design.of` and `Puzzle.of` to say, and `Level.may_deal` asks
// more of one that can earn a star.
import random { Rng }
import ./design { Design }
import ./grid { Facing, Side, Spot, all_cells }
import ./moves { Move, Panel, Spin, Square, Way }
import ./pieces { Kind, Piece }
import ./puzzle { Puzzle }
import ./slips { Slip, slips_leading_to }

pub table Level | title: Str       | side: Side | lesson: Str {
  sailboat      | "The Sailboat"   | 4          | "One piece and one flip."
  teapot        | "The Teapot"     | 4          | "A flip and a quarter turn. Their order matters."
  snail         | "The Snail"      | 4          | "Two flips, and a turn as well."
  lighthouse    | "The Lighthouse" | 4          | "The scissors come out. Halves that swap places aren't reversed."
  cat           | "The Cat"        | 4          | "Half of the sheet is flipped, and the rest stays put."
  whale         | "The Whale"      | 4          | "A quarter is turned on its own. The two fish are twins."
  mountain      | "The Mountain"   | 6          | "A larger sheet, whose middle is cut out."
  rooster       | "The Rooster"    | 6          | "Four pieces and six moves. Good luck."
}

pub fn Level.number(self) -> Int { Int(self) + 1 }

pub fn Level.next(self) -> Level? { Level.all.get(Int(self) + 1) }

table Level.kinds(self) -> List<Kind> {
  :sailboat                        => [:fish]
  :teapot or :snail or :lighthouse => [:fish, :bird]
  :cat or :mountain                => [:fish, :bird, :leaf]
  :whale                           => [:fish, :fish, :bee]
  :rooster                         => [:fish, :bird, :leaf, :bee]
}

// A sort of move. The dealer chooses its panel and its direction.
type Sort = flip | turn | swap | half_flip | quarter_flip | quarter_turn | middle_turn

table Level.recipe(self) -> List<Sort> {
  :sailboat   => [:flip]
  :teapot     => [:flip, :turn]
  :snail      => [:flip, :turn, :flip]
  :lighthouse => [:swap, :flip, :turn]
  :cat        => [:half_flip, :turn, :flip]
  :whale      => [:quarter_turn, :flip, :swap, :turn]
  :mountain   => [:middle_turn, :half_flip, :turn, :flip]
  :rooster    => [:flip, :quarter_turn, :half_flip, :swap, :quarter_flip, :turn]
}

const halves: List<Panel> = [:left, :right, :top, :bottom]
const quarters: List<Square> = [:top_left, :top_right, :bottom_left, :bottom_right]

// A design that the player lays out may have no fair moves at all, so the search has to end.
const most_tries = 3000

pub fn Level.deal(self, seed: Int) -> Puzzle {
  claim result.design.side == @side

  // From The Teapot on, the only slip that can still give the solution is an exchange.
  claim every slip: Slip {
    if self != :sailboat and slip.gives(result.design, result.moves, result.solution) {
      slip.mistake == :exchanged
    }
  }

  var rng = random.new(seed)
  loop {
    design = Design.of(scatter(@kinds(), @side, edit rng), @side) else continue
    if Puzzle.of(design, @draw_moves(edit rng)) is some(puzzle) and @may_deal(puzzle) {
      return puzzle
    }
  }
}

// A star should mean that the moves were followed. The Sailboat is let off, so that it also teaches
// that a tip along the hinge stays as it is.
fn Level.may_deal(self, puzzle: Puzzle) -> Bool {
  claim result
    == (self == :sailboat
      or (every slip: Slip {
        if slip.mistake is :tips | :flipped | :whole_sheet {
          not slip.gives(puzzle.design, puzzle.moves, puzzle.solution)
        }
      }))

  if self == :sailboat { return true }
  slips_leading_to(puzzle.design, puzzle.moves, puzzle.solution, [:tips, :flipped, :whole_sheet])
    .is_empty()
}

// This level's sorts of move, on a design of the player's own.
pub fn Level.deal_on(self, design: Design, seed: Int) -> Puzzle? {
  claim if result is some(puzzle) { puzzle.design == design }

  var rng = random.new(seed)
  for _ in 0..most_tries {
    if Puzzle.of(design, @draw_moves(edit rng)) is some(puzzle) { return puzzle }
  }

  none
}

fn scatter(kinds: [Kind], side: Side, edit rng: Rng) -> List<Piece> {
  var pieces = List<Piece>()
  for i, cell in rng.sample(all_cells(side), kinds.size) {
    pieces.push(Piece { kind: kinds[i], spot: Spot { cell, facing: pick(Facing.all, edit rng) } })
  }

  pieces
}

// Two moves in a row that cancel would be fair but dull, so no sort of move comes twice running.
fn Level.draw_moves(self, edit rng: Rng) -> List<Move> {
  var sorts = @recipe()
  rng.shuffle(edit sorts)
  while has_repeat(sorts) { rng.shuffle(edit sorts) }
  sorts.map(sort => sort.draw(edit rng))
}

fn has_repeat(sorts: [Sort]) -> Bool {
  for i in 1..sorts.size {
    if sorts[i - 1] == sorts[i] { return true }
  }

  false
}

fn Sort.draw(self, edit rng: Rng) -> Move {
  way = pick(Way.all, edit rng)
  spin = pick(Spin.all, edit rng)
  match self {
    :flip => :flip(:whole, way)
    :turn => :turn(:whole, spin)
    :swap => :swap(way)
    :half_flip => :flip(pick(halves, edit rng), way)
    :quarter_flip => :flip(pick(quarters, edit rng), way)
    :quarter_turn => :turn(pick(quarters, edit rng), spin)
    :middle_turn => :turn(:middle, spin)
  }
}

fn pick<T: Copy>(choices: [T], edit rng: Rng) -> T { choices[rng.below(choices.size)] }
