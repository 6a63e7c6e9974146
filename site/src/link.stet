// A puzzle in the page's address, for sending to a friend.
import browser
import router
import widgets/toasts
import ./rules/levels { Level }
import ./rules/puzzle { Puzzle }
import ./rules/spelling { read_puzzle, spell }

// A test can't make the browser's clipboard refuse, so the page reaches it through this.
pub port Copier {
  write(text: Str) within forever -> copied | refused
}

pub data BrowserCopier {}

pub BrowserCopier is Copier {
  fn write(self, text: Str) -> Copier.write {
    if await Clipboard.write(text) { :copied } else { :refused }
  }
}

pub fn is_in_address() -> Bool { router.query("sheet") is not none }

pub fn from_address() -> (Level, Puzzle)? { read_puzzle(try router.query("sheet")) }

pub fn remove_from_address() {
  if is_in_address() { router.replace("/") }
}

// Returns the link if the browser wouldn't copy it.
pub fn share(level: Level, puzzle: Puzzle) -> Text? {
  address = "{window.location.origin}{window.location.pathname}?sheet={spell(level, puzzle)}"
  if await Copier.write(address) != :copied { return address }
  toasts.show("Copied. Whoever opens it gets this very puzzle.", kind: :success)
  none
}
