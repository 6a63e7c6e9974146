// The player lays out a design of their own, with the same markers that they answer with.
import widgets/toasts
import ./game
import ./marking
import ./rules/design { Design, flaw_in }

pub live flaw = flaw_in(marking.draft.pieces(), game.level.side)

pub live is_empty = marking.draft.pieces().is_empty()

// The button is disabled by its own press, so the focus needs somewhere to go.
pub fn clear_board() {
  marking.clear_design()
  Window.focus("cell-A1")
}

pub fn use_design() {
  design = Design.of(marking.draft.pieces(), game.level.side) else return
  if not game.deal_on(design) {
    toasts.show(
      "No moves were found that all matter to this design. Add a piece, or move one toward the middle.",
      kind: :warning,
      duration: 8s,
    )
  }
}
