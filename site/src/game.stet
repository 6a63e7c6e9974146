// The round that's being played, and the stages that it goes through.
import ./answer
import ./cover
import ./link
import ./playback
import ./record
import ./rules/design { Design }
import ./rules/levels { Level }
import ./rules/puzzle { Puzzle }
import ./rules/retry { Retry }
import ./rules/review { judge }
import ./waiting

pub type Stage = studying | gluing | watching | marking | peeling | reviewing | in_workshop

// Only a puzzle that the page dealt counts toward the player's record.
pub type Source = dealt | linked | homemade | retried

pub var level = Level.sailboat
pub var puzzle = Level.sailboat.deal(new_seed())
pub var source = Source.dealt
pub var stage = Stage.studying
pub var has_looked_again = false

pub live move_count = @puzzle.moves.size
pub live moves_made = @puzzle.moves[..min(playback.moves_made, @move_count)]

pub live move_under_way = if playback.is_mid_move {
  @puzzle.moves.get(playback.moves_made)
} else {
  none
}

// From the first gluing until the peeling, a second look included.
pub live is_under_way = match @stage {
  :gluing | :watching | :marking => true
  :studying => @has_looked_again
  :in_workshop | :peeling | :reviewing => false
}

pub live verdict = judge(@puzzle, answer.pieces)
pub live can_peel = @stage == :marking and answer.is_complete

// The board is drawn at the level's size, and the answer is judged at the design's.
tested claim @puzzle.design.side == @level.side and answer.draft.side == @level.side

// No answer is judged with a piece left out, or with one from the workshop.
tested claim if @stage is :peeling | :reviewing {
  answer.pieces.map(piece => piece.kind) == @puzzle.solution.map(piece => piece.kind)
}

// A win is in the record from the moment that it's handed in, so there's no way to leave without
// it.
tested claim if @stage is :peeling | :reviewing and @source == :dealt and @verdict == :solved {
  record.standing(@level) == :starred or (@has_looked_again and record.standing(@level) == :solved)
}

fn new_seed() -> Int { Random.below(1_000_000_000) }

pub fn deal(chosen: Level) { begin(chosen, chosen.deal(new_seed()), :dealt) }

// Returns false if no fair moves were found for the design.
pub fn deal_on(design: Design) -> Bool {
  fresh = @level.deal_on(design, new_seed()) else return false
  begin(@level, fresh, :homemade)
  true
}

pub fn open_link(named: Level, linked: Puzzle) { begin(named, linked, :linked) }

pub fn try_again(retry: Retry) { begin(@level, retry.puzzle, :retried) }

fn begin(chosen: Level, fresh: Puzzle, from: Source) {
  if from != :linked { link.remove_from_address() }

  study()
  @level = chosen
  @puzzle = fresh
  @source = from
  @has_looked_again = false
  answer.start_afresh(fresh.design)
}

// The workshop is a detour from Study. The puzzle waits there, unless a design takes its place.
pub fn enter_workshop() { @stage = :in_workshop }

pub fn leave_workshop() { study() }

// The player's marks are kept while they take another look.
pub fn look_again() {
  @has_looked_again = true
  study()
}

fn study() {
  playback.jump_to(0.0)
  cover.remove()
  @stage = :studying
}

pub fn glue_paper() { @stage = :gluing }

task lay_paper {
  run while @stage == :gluing and not waiting.holds_gluing

  await cover.roll_on()
  playback.play_to(@move_count)
  @stage = :watching
}

task finish_watching {
  run while @stage == :watching and playback.moves_made == @move_count

  @stage = :marking
}

pub fn peel() {
  if not @can_peel { return }
  @stage = :peeling
  if @source == :dealt and @verdict == :solved { record.add(@level, not @has_looked_again) }
}

task lift_paper {
  run while @stage == :peeling

  await cover.roll_off()
  @stage = :reviewing
}
