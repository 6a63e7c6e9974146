// Spells out a puzzle for a link, as in "teapot.fish-A2-right~bird-B4-up.swap-left_right". A link
// can be edited by hand, so what's read has to pass the same checks as what's dealt.
import ./design { Design }
import ./grid { Cell, Facing, Spot }
import ./levels { Level }
import ./moves { Move, Panel, Spin, Square, Way }
import ./pieces { Kind, Piece }
import ./puzzle { Puzzle }

// More pieces or moves than this wouldn't fit beside the board.
const most_in_a_list = 8

// What a link can pick up from the sentence that it was sent in.
const punctuation = ascii_set(".,;:!?)")

pub fn spell(level: Level, puzzle: Puzzle) -> Text {
  pieces = puzzle.design.pieces.map(piece => spell_piece(piece))
  moves = puzzle.moves.map(move => spell_move(move))
  "{level.name}.{pieces.join("~")}.{moves.join("~")}"
}

fn spell_piece(piece: Piece) -> Text {
  "{piece.kind.name}-{piece.spot.cell.name()}-{piece.spot.facing.name}"
}

fn spell_move(move: Move) -> Text {
  match move {
    :flip(panel, way) => "flip-{panel.name}-{way.name}"
    :turn(panel, spin) => "turn-{panel.name}-{spin.name}"
    :swap(way) => "swap-{way.name}"
  }
}

pub fn read_puzzle(text: Str) -> (Level, Puzzle)? {
  claim if result is some((named, puzzle)) { puzzle.design.side == named.side }

  [name, pieces, moves] = text.trim_end_chars(punctuation).split('.').list() else return none
  level = try Level.from_name(name)
  design = try Design.of(try read_list(pieces, word => read_piece(word)), level.side)
  (level, try Puzzle.of(design, try read_list(moves, word => read_move(word))))
}

// With any run of a sentence's punctuation on its end, a link opens just as it does without.
pub proof fn ignores_punctuation(link: Str, arrived: Str) {
  require arrived.starts_with(link)
  require every at in link.size..arrived.size {
    arrived[at] is '.' | ',' | ';' | ':' | '!' | '?' | ')'
  }

  claim read_puzzle(arrived) == read_puzzle(link)
}

fn read_list<T>(text: Str, read_item: fn(Str) -> T?) -> List<T>? {
  var items = List<T>()
  for word in text.split('~') {
    if items.size == most_in_a_list { return none }
    items.push(try read_item(word))
  }

  items
}

fn read_piece(word: Str) -> Piece? {
  [kind, cell, facing] = word.split('-').list() else return none
  spot = Spot { cell: try Cell.from_name(cell), facing: try Facing.from_name(facing) }
  Piece { kind: try Kind.from_name(kind), spot }
}

fn read_move(word: Str) -> Move? {
  match word.split('-').list() {
    ["flip", panel, way] => :flip(try Panel.from_name(panel), try Way.from_name(way))
    ["turn", panel, spin] =>
      :turn(try Square.of(try Panel.from_name(panel)), try Spin.from_name(spin))
    ["swap", way] => :swap(try Way.from_name(way))
    else => none
  }
}
