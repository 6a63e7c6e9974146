// The ways in which a player can go wrong in following the moves, and where each one leads.
import ./design { Design }
import ./grid { Side, Spot }
import ./moves { Move }
import ./pieces { Piece, carried, look_alike }

// One move that went wrong in the player's head. `at` is its position among the moves, from 0.
pub data Slip { at: Int, mistake: Mistake }
pub type Mistake = skipped | other_way

pub fn Slip.is_possible_in(self, moves: [Move]) -> Bool { 0 <= @at < moves.size }

// What the player's mental picture does while the sheet makes one move.
pub type Step = stay | make(Move)

pub fn Step.carry(self, spot: Spot, side: Side) -> Spot {
  match self {
    :stay => spot
    :make(move) => move.carry(spot, side)
  }
}

// The moves as someone who made this slip would have followed them, with a step for each.
pub fn Slip.applied_to(self, moves: [Move]) -> List<Step> {
  require @is_possible_in(moves)

  var steps = moves.map(move => Step.make(move))
  match @mistake {
    :skipped => steps[@at] = :stay
    :other_way => steps[@at] = :make(moves[@at].other_way())
  }

  steps
}

// Where the pieces are once all the steps have been taken.
pub fn follow(pieces: [Piece], steps: [Step], side: Side) -> List<Piece> {
  pieces.map(piece => Piece { kind: piece.kind, spot: follow_from(piece.spot, steps, side) })
}

fn follow_from(start: Spot, steps: [Step], side: Side) -> Spot {
  var spot = start
  for step in steps { spot = step.carry(spot, side) }
  spot
}

// Whether making this slip, and no other, leaves the pieces just as they are in `layout`.
fn Slip.leads_to(self, design: Design, moves: [Move], layout: [Piece]) -> Bool {
  claim result == @gives(design, moves, layout)

  @is_possible_in(moves)
    and look_alike(follow(design.pieces, @applied_to(moves), design.side), layout)
}

// The claims' own account of the same thing, which knows nothing of steps.
pub spec fn Slip.gives(self, design: Design, moves: [Move], layout: [Piece]) -> Bool {
  @is_possible_in(moves) and look_alike(@outcome(design, moves), layout)
}

pub spec fn Slip.outcome(self, design: Design, moves: [Move]) -> [Piece] {
  require @is_possible_in(moves)

  design.pieces.map(piece => Piece { ..piece, spot: @sends(piece.spot, moves, design.side) })
}

// Where something ends up if this slip is made, and every other move is followed rightly.
spec fn Slip.sends(self, start: Spot, moves: [Move], side: Side) -> Spot {
  require @is_possible_in(moves)

  (move, spot) = (moves[@at], carried(start, moves[..@at], side))
  astray = match @mistake {
    :skipped => spot
    :other_way => move.other_way().carry(spot, side)
  }

  carried(astray, moves[@at + 1..], side)
}

// Every single slip of these sorts that would leave the pieces just as they are in `layout`. They
// come in the order of `sorts`, and then of the moves.
pub fn slips_leading_to(
  design: Design,
  moves: [Move],
  layout: [Piece],
  sorts: [Mistake],
) -> List<Slip> {
  claim every slip: Slip {
    result.has(slip) == (sorts.has(slip.mistake) and slip.gives(design, moves, layout))
  }

  all_slips(sorts, moves.size).filter(slip => slip.leads_to(design, moves, layout))
}

fn all_slips(sorts: [Mistake], move_count: Size) -> List<Slip> {
  claim every slip: Slip {
    result.has(slip) == (sorts.has(slip.mistake) and 0 <= slip.at < move_count)
  }

  sorts.flat_map(mistake => List.filled_by(move_count, at => Slip { at, mistake }))
}
