// Choosing a mosaic, which asks first if that would drop a round.
import widgets/dialog
import ./game
import ./playback
import ./rules/levels { Level }

pub action choose(level: Level) {
  skip if running

  if game.is_under_way {
    playback.suspend(true)
    leaves = await dialog.confirm(
      "Leave this round?",
      detail: "This puzzle and your marks will be lost.",
      accept: "Leave",
      decline: "Keep playing",
      is_destructive: true,
    )

    playback.suspend(false)
    if not leaves { return }
  }

  game.deal(level)
}

pub live is_asking = choose.running
