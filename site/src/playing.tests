// What the page tests share.
import test_tabs { BrowserTab, css, open_tab }

// The fish goes from A2 by D2 to C4, where it points up. The bird goes from B4 by C4 to A3, where
// it points right.
pub const teapot = "teapot.fish-A2-right~bird-B4-up.flip-whole-left_right~turn-whole-clockwise"

pub fn open_puzzle(spelling: Str) -> BrowserTab {
  tab = open_tab("/?sheet={spelling}")
  tab.set_frame_rate(10)
  tab
}
