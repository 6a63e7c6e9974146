// What waits while the help or a question is open.
import test_tabs { BrowserTab, css, wait }
import ./playing { caption, open_puzzle }
import ./samples { teapot }

with test_tabs

fn partway_through_gluing() -> BrowserTab {
  tab = open_puzzle(teapot)
  tab.click("Glue on the paper")
  wait(300ms)
  tab
}

test "the gluing goes on behind the help, but the first move waits" {
  tab = partway_through_gluing()
  tab.press("?")
  wait(10s)
  expect tab.is_visible("Got it") and caption(tab) == "Here come the moves."
  expect tab.count(css(".paper")) == 16 and tab.count(css(".flap, #board .piece")) == 0
}

test "the gluing waits for a question" {
  tab = partway_through_gluing()
  tab.click("3. The Snail")
  wait(10s)
  expect tab.is_visible("Leave this round?")
  expect caption(tab) == "Remember each piece’s cell, and the way its tip points."
  expect tab.count(css(".flap")) == 1 and tab.count(css("#board .piece")) == 2
}
