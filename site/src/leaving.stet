// Choosing a mosaic, which asks first if that would drop a round.
import ./game
import ./rules/levels { Level }
import ./waiting

pub action choose(level: Level) {
  skip if running

  if game.is_under_way {
    leaves = await waiting.ask(
      "Leave this round?",
      detail: "This puzzle and your marks will be lost.",
      accept: "Leave",
      decline: "Keep playing",
    )

    if not leaves { return }
  }

  game.deal(level)
}
