import test_tabs { BrowserTab, css, wait }
import ../playing { open_puzzle, teapot }

with test_tabs

// Sizes are rounded to a pixel when the page scrolls.
fn is_in_window(tab: BrowserTab, selector: Str, height: Int) -> Bool {
  box = tab.bounding_box(css(selector))
  box.y > -1.0 and box.y + box.height < F64(height) + 1.0
}

test "on a phone that's held sideways, the board stays in sight as the moves begin" {
  tab = open_puzzle(teapot)
  tab.resize(844, 390)
  tab.set_frame_rate(10)
  tab.click("Glue on the paper")
  wait(2s)
  expect tab.is_focused("Pause")
  expect is_in_window(tab, "#board", 390)
}
