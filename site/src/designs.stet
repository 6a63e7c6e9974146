// The player's own designs, one for each size of sheet. They're kept in the browser, by `Storage`
// and not in a slot, since a claim can't see which key a slot writes to.
import json { Json }
import widgets/toasts
import ./rules/draft { Draft, Marker }
import ./rules/grid { Side }
import ./rules/pieces { Kind }

const tray: List<Kind> = [:fish, :fish, :bird, :bird, :leaf, :bee]

data Saved { markers: List<Marker> }

Saved is Json { is_saved = true }

pub const key_prefix = "design-"

fn key_for(side: Side) -> Text { "{key_prefix}{side}" }

// A design that the browser wouldn't save still lasts until the page is closed.
var unsaved = Map<Side, Draft>()

pub fn blank(side: Side) -> Draft { Draft(tray, side) }

// What's saved may have been edited by hand. If it couldn't have been laid, the board is empty.
pub fn kept(side: Side) -> Draft { @unsaved.get(side) else (saved(side) else blank(side)) }

fn saved(side: Side) -> Draft? {
  found = try json.try_decode<Saved>(try Storage.get(:local, key_for(side)))
  Draft.restore(found.markers, tray, side)
}

pub fn keep(draft: Draft) {
  // It writes to this size's design and nowhere else, so it has no way into the record.
  claim never uses Storage except [Storage.set]
  claim before Storage.set(_, key, _) {
    key == if draft.side == 4 { "design-4" } else { "design-6" }
  }

  if Storage.set(:local, key_for(draft.side), json.encode(Saved { markers: draft.markers })) {
    _ = @unsaved.swap_remove(draft.side)
    return
  }

  if not @unsaved.has(draft.side) {
    toasts.show("This browser wouldn’t save your design, so a reload will lose it.", kind: :warning)
  }

  @unsaved[draft.side] = draft
}
