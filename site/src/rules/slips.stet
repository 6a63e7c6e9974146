// The ways in which a player can go wrong in following the moves, and where each one leads.
import ./design { Design }
import ./grid { Side, Spot }
import ./moves { Move }
import ./pieces { Piece, can_be_resumed, carried, carry_all, look_alike }

// One move that went wrong in the player's head. `at` is its position among the moves, from 0.
pub data Slip { at: Int, mistake: Mistake }

// The review names them in this order.
pub type Mistake =
  | skipped
  | other_way
  | tips         // The pieces reached their cells, but each pointed as it did before.
  | flipped      // A swap was taken for a flip.
  | whole_sheet  // One panel's move was made on all of the sheet.
  | exchanged    // This move and the next were made in the opposite order.

pub fn Slip.is_possible_in(self, moves: [Move]) -> Bool {
  claim result
    == (0 <= @at < moves.size and match (@mistake, moves[@at]) {
      (:skipped | :other_way, _) => true
      (:tips, :flip(_, _) | :turn(_, _)) => true
      (:flipped, :swap(_)) => true
      (:exchanged, _) => @at + 1 < moves.size
      (:whole_sheet, :flip(panel, _)) => panel != :whole
      (:whole_sheet, :turn(panel, _)) => panel != :whole
      else => false
    })

  move = moves.get(@at) else return false
  match @mistake {
    :skipped | :other_way => true
    :tips => move is not :swap(_)
    :flipped => move is :swap(_)
    :whole_sheet => move.panel() != :whole
    :exchanged => @end() <= moves.size
  }
}

// How many moves have been made by the time that the slip is over.
pub fn Slip.end(self) -> Int {
  @at + if @mistake == :exchanged { 2 } else { 1 }
}

// What the player's mental picture does while the sheet makes one move.
pub type Step = stay | make(Move) | make_unturned(Move)

pub fn Step.carry(self, spot: Spot, side: Side) -> Spot {
  match self {
    :stay => spot
    :make(move) => move.carry(spot, side)
    :make_unturned(move) => Spot { ..spot, cell: move.carry(spot, side).cell }
  }
}

// The moves as someone who made this slip would have followed them, with a step for each.
pub fn Slip.applied_to(self, moves: [Move]) -> List<Step> {
  require @is_possible_in(moves)

  var steps = moves.map(move => Step.make(move))
  match @mistake {
    :skipped => steps[@at] = :stay
    :other_way => steps[@at] = :make(moves[@at].other_way())
    :tips => steps[@at] = :make_unturned(moves[@at])
    :flipped | :whole_sheet => steps[@at] = :make(uncut(moves[@at]))
    :exchanged => steps.swap(@at, @at + 1)
  }

  steps
}

// What a move looks like to someone who misses that the sheet was cut for it.
fn uncut(move: Move) -> Move {
  match move {
    :flip(_, way) | :swap(way) => :flip(:whole, way)
    :turn(_, spin) => :turn(:whole, spin)
  }
}

// Where the pieces are once all the steps have been taken.
pub fn follow(pieces: [Piece], steps: [Step], side: Side) -> List<Piece> {
  claim result.size == pieces.size
  claim every i, piece in pieces {
    result[i].kind == piece.kind and result[i].spot == followed(piece.spot, steps, side)
  }

  pieces.map(piece => Piece { kind: piece.kind, spot: follow_from(piece.spot, steps, side) })
}

fn follow_from(start: Spot, steps: [Step], side: Side) -> Spot {
  claim result == followed(start, steps, side)

  var spot = start
  for step in steps { spot = step.carry(spot, side) }
  spot
}

// Each step is taken once, in order.
pub spec fn followed(spot: Spot, steps: [Step], side: Side) -> Spot {
  last = steps.last() else return spot
  last.carry(followed(spot, steps[..steps.size - 1], side), side)
}

// Over a stretch in which the steps are the real moves, they lead where those moves do.
pub proof fn follows_rightly(
  spot: Spot,
  steps: [Step],
  moves: [Move],
  from: Int,
  to: Int,
  side: Side,
) {
  require 0 <= from <= to <= moves.size and steps.size == moves.size
  require every i in from..to { steps[i] == :make(moves[i]) }
  claim followed(spot, steps[..to], side)
    == carried(followed(spot, steps[..from], side), moves[from..to], side)

  if from < to { follows_rightly(spot, steps, moves, from, to - 1, side) }
}

// The steps that the review tries, and that the ghosts take, end where the slip's name says.
pub proof fn slips_as_named(slip: Slip, design: Design, moves: [Move]) {
  require slip.is_possible_in(moves)
  claim follow(design.pieces, slip.applied_to(moves), design.side) == slip.outcome(design, moves)

  prove every piece in design.pieces {
    followed(piece.spot, slip.applied_to(moves), design.side)
      == slip.sends(piece.spot, moves, design.side)
  } by {
    sends_as_named(slip, piece.spot, moves, design.side)
  }
}

proof fn sends_as_named(slip: Slip, spot: Spot, moves: [Move], side: Side) {
  require slip.is_possible_in(moves)
  claim followed(spot, slip.applied_to(moves), side) == slip.sends(spot, moves, side)

  // The moves before the slip, and those after it, are followed rightly.
  steps = slip.applied_to(moves)
  follows_rightly(spot, steps, moves, 0, slip.at, side)
  follows_rightly(spot, steps, moves, slip.end(), moves.size, side)
}

// Whether making this slip, and no other, leaves the pieces just as they are in `layout`.
fn Slip.leads_to(self, design: Design, moves: [Move], layout: [Piece]) -> Bool {
  claim result == @gives(design, moves, layout)

  if not @is_possible_in(moves) { return false }
  proof slips_as_named(self, design, moves)
  look_alike(follow(design.pieces, @applied_to(moves), design.side), layout)
}

// The claims' own account of the same thing, which knows nothing of steps.
pub spec fn Slip.gives(self, design: Design, moves: [Move], layout: [Piece]) -> Bool {
  @is_possible_in(moves) and look_alike(@outcome(design, moves), layout)
}

pub spec fn Slip.outcome(self, design: Design, moves: [Move]) -> [Piece] {
  require @is_possible_in(moves)

  design.pieces.map(piece => Piece { ..piece, spot: @sends(piece.spot, moves, design.side) })
}

// Where something ends up if this slip is made, and every other move is followed rightly.
spec fn Slip.sends(self, start: Spot, moves: [Move], side: Side) -> Spot {
  require @is_possible_in(moves)

  (move, spot) = (moves[@at], carried(start, moves[..@at], side))
  if @mistake == :exchanged {
    return carried(move.carry(moves[@at + 1].carry(spot, side), side), moves[@at + 2..], side)
  }

  astray = match (@mistake, move) {
    (:other_way, _) => move.other_way().carry(spot, side)
    (:tips, _) => Spot { cell: move.carry(spot, side).cell, facing: spot.facing }
    (:flipped, :swap(way)) => Move.flip(:whole, way).carry(spot, side)
    (:whole_sheet, :flip(_, way)) => Move.flip(:whole, way).carry(spot, side)
    (:whole_sheet, :turn(_, spin)) => Move.turn(:whole, spin).carry(spot, side)
    else => spot  // The move was skipped.
  }

  carried(astray, moves[@at + 1..], side)
}

// A slip ends in the same place if the moves are taken up partway, at it or before it.
pub proof fn slips_alike_when_resumed(
  slip: Slip,
  start: Design,
  moves: [Move],
  made: Int,
  partway: Design,
) {
  require 0 <= made <= moves.size and slip.is_possible_in(moves[made..])
  require partway.side == start.side
  require partway.pieces == carry_all(start.pieces, moves[..made], start.side)

  spec renumbered = Slip { ..slip, at: made + slip.at }
  claim renumbered.is_possible_in(moves)
  claim slip.outcome(partway, moves[made..]) == renumbered.outcome(start, moves)

  prove every i, piece in start.pieces {
    slip.sends(partway.pieces[i].spot, moves[made..], start.side)
      == renumbered.sends(piece.spot, moves, start.side)
  } by {
    can_be_resumed(piece.spot, moves[..renumbered.at], made, start.side)
  }
}

// Every single slip of these sorts that would leave the pieces just as they are in `layout`. They
// come in the order of `sorts`, and then of the moves.
pub fn slips_leading_to(
  design: Design,
  moves: [Move],
  layout: [Piece],
  sorts: [Mistake],
) -> List<Slip> {
  claim every slip: Slip {
    result.has(slip) == (sorts.has(slip.mistake) and slip.gives(design, moves, layout))
  }

  all_slips(sorts, moves.size).filter(slip => slip.leads_to(design, moves, layout))
}

fn all_slips(sorts: [Mistake], move_count: Size) -> List<Slip> {
  claim every slip: Slip {
    result.has(slip) == (sorts.has(slip.mistake) and 0 <= slip.at < move_count)
  }

  sorts.flat_map(mistake => List.filled_by(move_count, at => Slip { at, mistake }))
}
