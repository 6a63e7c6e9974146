import test_tabs { BrowserTab, wait }
import ./playing { open_puzzle, pieces_in, watch_moves }
import ./samples { teapot }

with test_tabs

test "a whole round can be played with the keys, and each works only when it should" {
  tab = open_puzzle(teapot)
  tab.set_frame_rate(10)
  for key in ["k", "p", "g", "n"] { tab.press(key) }
  wait(2s)
  tab.press("k")
  wait(10s)
  expect tab.is_visible("Go on")
  tab.press("k")
  wait(10s)
  for key in ["g", "n", "down", "down", "down", "right", "right", "enter", "p"] { tab.press(key) }
  for key in ["up", "left", "left", "enter", "enter", "p"] { tab.press(key) }
  wait(3s)
  expect tab.is_visible("Every piece in its place")
  tab.press("n")
  expect tab.is_visible("Glue on the paper")
}

test "another puzzle can be dealt before a round begins" {
  tab = open_puzzle(teapot)
  expect tab.is_visible("A puzzle from a link.")
  tab.press("n")
  expect tab.is_visible("A flip and a quarter turn. Their order matters.")
}

test "another puzzle isn't dealt during a second look, since the round isn't over" {
  tab = open_puzzle(teapot)
  watch_moves(tab)
  tab.click("C4")
  tab.click("Look again")
  tab.press("n")
  watch_moves(tab)
  expect pieces_in(tab, ".marks") == ["fish on C4, pointing up"]
}

test "from the first mark until the paper is peeled, no shortcut loses the puzzle or the marks" {
  set_time_limit(2m)
  key = all[each(0..all.size)].keys
  tab = open_puzzle(teapot)
  watch_moves(tab)
  tab.click("C4")

  // It's pressed while marking, studying again, gluing and watching.
  press_and_close_help(tab, key)
  tab.click("Look again")
  press_and_close_help(tab, key)
  tab.press("g")
  press_and_close_help(tab, key)
  wait(2s)
  press_and_close_help(tab, key)
  if tab.is_visible("Go on") { tab.click("Go on") }
  wait(10s)

  expect pieces_in(tab, ".marks") == ["fish on C4, pointing up"]
  expect tab.is_visible("A puzzle from a link.")
}

fn press_and_close_help(tab: BrowserTab, key: Str) {
  tab.press(key)
  if tab.is_visible("Got it") { tab.click("Got it") }
}
