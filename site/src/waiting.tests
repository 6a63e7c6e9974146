// What waits while the help or a question is open. Each question is also held open against time and
// every shortcut, along with its other tests, in leaving.tests and workshop.tests.
import test_tabs { BrowserTab, css, wait }
import ./playing { caption, open_puzzle }
import ./samples { teapot }

with test_tabs

fn partway_through_gluing() -> BrowserTab {
  tab = open_puzzle(teapot)
  tab.click("Glue on the paper")
  wait(300ms)
  tab
}

test "the gluing goes on behind the help, but the first move waits" {
  tab = partway_through_gluing()
  tab.press("?")
  wait(10s)
  expect tab.is_visible("Got it") and caption(tab) == "Here come the moves."
  expect tab.count(css(".paper")) == 16 and tab.count(css(".flap, #board .piece")) == 0
}

test "the gluing waits for a question" {
  tab = partway_through_gluing()
  tab.click("3. The Snail")
  wait(10s)
  expect tab.is_visible("Leave this round?")
  expect caption(tab) == "Remember each piece’s cell, and the way its tip points."
  expect tab.count(css(".flap")) == 1 and tab.count(css("#board .piece")) == 2
}

test "the moves wait while the help is open" {
  tab = open_puzzle(teapot)
  tab.click("Glue on the paper")
  tab.click("How to play")
  wait(1m)
  tab.click("Got it")
  wait(1s)
  expect tab.texts(css(".caption")) == ["Move 1 of 2: Flip the sheet left to right"]
}
