// The pace of the moves.
import test_tabs { wait }
import ./playing { caption, open_puzzle }
import ./samples { teapot }

with test_tabs

test "at the quick pace, two moves are over within five seconds" {
  tab = open_puzzle(teapot)
  tab.click("Quick")
  tab.click("Glue on the paper")
  wait(3.5s)
  expect caption(tab) == "Move 2 of 2: Turn the sheet clockwise"
  wait(1.5s)
  expect caption(tab) == "Which way up now?"
}

test "at the slow pace, two moves take about ten seconds" {
  tab = open_puzzle(teapot)
  tab.click("Slow")
  tab.click("Glue on the paper")
  wait(5s)
  expect caption(tab) == "Move 1 of 2: Flip the sheet left to right"
  wait(4s)
  expect caption(tab) == "Move 2 of 2: Turn the sheet clockwise"
  wait(2s)
  expect caption(tab) == "Which way up now?"
}
