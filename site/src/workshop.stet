// The player lays out a design of their own, with the same markers that they answer with.
import widgets/toasts
import ./attention
import ./game
import ./marking
import ./rules/design { Design, flaw_in }
import ./waiting

pub live flaw = flaw_in(marking.draft.pieces(), game.level.side)

pub live is_empty = marking.draft.pieces().is_empty()

pub action clear_board() {
  skip if running

  clears = await waiting.ask(
    "Clear the board?",
    detail: "This design will be lost.",
    accept: "Clear",
    decline: "Keep it",
  )

  if clears { marking.clear_design() }

  // An empty board disables the button, even if another tab emptied it, so the focus can't go back.
  if @is_empty { attention.focus_first_cell() }
}

pub fn use_design() {
  design = Design.of(marking.draft.pieces(), game.level.side) else return
  if not game.deal_on(design) {
    toasts.show(
      "No moves were found that all matter to this design. Add a piece, or move one toward the middle.",
      kind: :warning,
      duration: 8s,
    )
  }
}
