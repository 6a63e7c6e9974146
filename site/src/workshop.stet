// The workshop, behind "Lay your own": how the player's own design is opened, changed and kept.
import json { Json }
import storage
import widgets/toasts
import ./attention
import ./game
import ./rules/design { Design, flaw_in }
import ./rules/draft { Draft, Marker }
import ./rules/grid { Side }
import ./rules/pieces { Kind }
import ./waiting

const tray: List<Kind> = [:fish, :fish, :bird, :bird, :leaf, :bee]

pub var draft = blank(4)

pub live is_open = game.stage == :in_workshop
pub live flaw = flaw_in(@draft.pieces(), @draft.side)
pub live is_empty = @draft.pieces().is_empty()

// The board is drawn at the level's size, and the design is judged and kept at its own.
tested claim if @is_open { @draft.side == game.level.side }

fn blank(side: Side) -> Draft { Draft(tray, side) }

pub fn open() {
  @draft = kept(game.level.side)
  game.enter_workshop()
}

pub fn hold(index: Size) { @draft.hold(index) }

pub fn change(make_change: fn(edit Draft)) {
  make_change(edit @draft)
  keep(@draft)
}

pub action clear_board() {
  skip if running

  clears = await waiting.ask(
    "Clear the board?",
    detail: "This design will be lost.",
    accept: "Clear",
    decline: "Keep it",
  )

  if clears and @is_open { change(it => it = blank(it.side)) }

  // An empty board disables the button, even if another tab emptied it, so the focus can't go back.
  if @is_empty { attention.focus_first_cell() }
}

pub fn use_design() {
  design = Design.of(@draft.pieces(), @draft.side) else return
  if not game.deal_on(design) {
    toasts.show(
      "No moves were found that all matter to this design. Add a piece, or move one toward the middle.",
      kind: :warning,
      duration: 8s,
    )
  }
}

// The browser keeps one design for each size of sheet. That's by `Storage` and not in a slot, since
// a claim can't see which key a slot writes to.
data Saved { markers: List<Marker> }

Saved is Json { is_saved = true }

const key_prefix = "design-"

fn key_for(side: Side) -> Text { "{key_prefix}{side}" }

// A design that the browser wouldn't save still lasts until the page is closed.
var unsaved = Map<Side, Draft>()

// What's saved may have been edited by hand. If it couldn't have been laid, the board is empty.
fn kept(side: Side) -> Draft { @unsaved.get(side) else (saved(side) else blank(side)) }

fn saved(side: Side) -> Draft? {
  found = try json.try_decode<Saved>(try Storage.get(:local, key_for(side)))
  Draft.restore(found.markers, tray, side)
}

fn keep(draft: Draft) {
  // It writes to this size's design and nowhere else, so it has no way into the record.
  claim never uses Storage except [Storage.set]
  claim before Storage.set(_, key, _) {
    key == if draft.side == 4 { "design-4" } else { "design-6" }
  }

  if Storage.set(:local, key_for(draft.side), json.encode(Saved { markers: draft.markers })) {
    _ = @unsaved.swap_remove(draft.side)
    return
  }

  if not @unsaved.has(draft.side) {
    toasts.show("This browser wouldn’t save your design, so a reload will lose it.", kind: :warning)
  }

  @unsaved[draft.side] = draft
}

// A board that didn't follow another tab's change would undo it at the next tap.
live _other_tabs = storage.watch(key_prefix, on.outside_change: follow_other_tab())

fn follow_other_tab() {
  if not @is_open { return }
  latest = kept(@draft.side)
  if latest.markers != @draft.markers { @draft = latest }
}
