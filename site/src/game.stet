// The round that's being played.
import ./rules/levels { Level }

pub var level = Level.sailboat
pub var puzzle = Level.sailboat.deal(new_seed())

fn new_seed() -> Int { Random.below(1_000_000_000) }

pub fn deal(chosen: Level) {
  @level = chosen
  @puzzle = chosen.deal(new_seed())
}
