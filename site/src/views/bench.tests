import test_tabs { BrowserTab, css, wait }
import ../playing { mark, open_puzzle, peel, teapot, watch_moves }

with test_tabs

// Sizes are rounded to a pixel when the page scrolls.
fn is_in_window(tab: BrowserTab, selector: Str, height: Int) -> Bool {
  box = tab.bounding_box(css(selector))
  box.y > -1.0 and box.y + box.height < F64(height) + 1.0
}

test "on a phone that's held sideways, the board stays in sight as the moves begin" {
  tab = open_puzzle(teapot)
  tab.resize(844, 390)
  tab.set_frame_rate(10)
  tab.click("Glue on the paper")
  wait(2s)
  expect tab.is_focused("Pause")
  expect is_in_window(tab, "#board", 390)
}

// Lets a move get under way, and looks for the board, its letters and the move's name.
fn shows_a_move(tab: BrowserTab, height: Int) -> Bool {
  wait(300ms)
  tab.count(css(".guide")) == 1
    and ["#board", ".along-top", ".caption"].all(part => is_in_window(tab, part, height))
}

// A laptop at 200% zoom, and a phone on its side and upright, each less the browser's bars.
test "whatever sets the sheet moving, the player can see it" {
  set_time_limit(2m)
  (width, height) = each((640, 360), (932, 320), (375, 553))
  tab = open_puzzle(teapot)
  tab.resize(width, height)
  tab.set_frame_rate(10)
  tab.click("By step")
  tab.click("Glue on the paper")
  wait(1200ms)
  expect shows_a_move(tab, height)

  tab.click("Pause")
  tab.click("Go on")
  expect shows_a_move(tab, height)
  tab.click("How to play")
  tab.click("Got it")
  expect shows_a_move(tab, height)
  wait(3s)
  tab.click("Next move")
  expect shows_a_move(tab, height)

  wait(3s)
  for cell in ["A1", "B1"] { tab.click(cell) }
  peel(tab)
  tab.press("k")
  expect shows_a_move(tab, height)
  for control in [css(".moves li:last-child .move"), "See the replay"] {
    tab.click(control)
    expect shows_a_move(tab, height)
  }
}

fn expect_board_and_verdict(tab: BrowserTab, height: Int, least_board_width: F64) {
  for part in ["#board", ".along-top", ".verdict h3"] { expect is_in_window(tab, part, height) }
  expect tab.bounding_box(css("#board")).width >= least_board_width
  expect tab.is_focused(css(".verdict")) and not tab.overflows_horizontally(css("html"))
}

test "on a phone that's held sideways, the board and the verdict are in sight together" {
  set_time_limit(2m)
  (width, height, board_width) = each((667, 325, 173.0), (740, 360, 208.0), (844, 390, 238.0))
  tab = open_puzzle(teapot)
  tab.resize(width, height)
  watch_moves(tab)
  mark(tab, "fish", ("D2", "left"))
  mark(tab, "bird", ("C4", "up"))
  peel(tab)
  expect tab.texts(css(".verdict h3")) == ["One slip would explain it"]
  expect_board_and_verdict(tab, height, board_width)
}
