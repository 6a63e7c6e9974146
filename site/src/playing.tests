// What the page tests share.
import test_tabs { BrowserTab, becomes_true, css, open_tab }

// The fish goes from A2 by D2 to C4, where it points up. The bird goes from B4 by C4 to A3, where
// it points right.
pub const teapot = "teapot.fish-A2-right~bird-B4-up.flip-whole-left_right~turn-whole-clockwise"

pub fn open_puzzle(spelling: Str) -> BrowserTab {
  tab = open_tab("/?sheet={spelling}")
  tab.set_frame_rate(10)
  tab
}

// Sits through the moves, until it's time to mark.
pub fn watch_moves(tab: BrowserTab) {
  tab.click("Glue on the paper")
  expect becomes_true(1m, () => tab.is_visible("Which way up now?"))
}

// What's drawn in one of the board's layers, as in "fish on A2, pointing up".
pub fn pieces_in(tab: BrowserTab, layer: Str) -> List<Text> {
  var found = List<Text>()
  for kind in ["fish", "bird", "leaf", "bee"] {
    target = css("{layer} .piece:has(.glass-{kind})")
    if tab.count(target) > 0 { found.push(tab.attribute(target, "aria-label") else "") }
  }

  found
}

// Watches the teapot's moves, marks its fish and its bird, and peels off the paper.
pub fn answer_teapot(tab: BrowserTab, fish: (Str, Str), bird: (Str, Str)) {
  watch_moves(tab)
  for (name, (cell, facing)) in [("fish", fish), ("bird", bird)] {
    tab.click("Point the {name} {facing}")
    tab.click(cell)
  }

  peel(tab)
}

pub fn peel(tab: BrowserTab) {
  tab.click("Peel off the paper")
  expect becomes_true(5s, () => tab.is_visible(css(".verdict")))
}
