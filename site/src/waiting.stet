// What can be open over the page, and what waits for it.
import widgets/dialog

pub var is_help_open = false
var is_asking = false

// No move is made behind the player's back.
pub live holds_moves = @is_asking or @is_help_open

// A question freezes the round just as it was. Behind the help, the paper goes on being glued.
pub live holds_gluing = @is_asking

// A dialog keeps its keys to itself, but not one that's pressed while nothing has the focus.
pub live holds_shortcuts = @is_asking

pub fn show_help(is_shown: Bool) { @is_help_open = is_shown }

// Asks before something is lost, and returns true for a yes. Every question comes through here.
pub fn ask(title: Str, detail: Str, accept: Str, decline: Str) -> Bool {
  @is_asking = true
  on_exit(() => @is_asking = false)
  await dialog.confirm(
    title,
    detail: detail,
    accept: accept,
    decline: decline,
    is_destructive: true,
  )
}
