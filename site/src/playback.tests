// The pace of the moves, pausing them, and reduced motion.
import test_tabs { css, open_tab, wait }
import ./playing { caption, open_puzzle }
import ./samples { teapot }

with test_tabs

test "at the quick pace, two moves are over within five seconds" {
  tab = open_puzzle(teapot)
  tab.click("Quick")
  tab.click("Glue on the paper")
  wait(3.5s)
  expect caption(tab) == "Move 2 of 2: Turn the sheet clockwise"
  wait(1.5s)
  expect caption(tab) == "Which way up now?"
}

test "at the slow pace, two moves take about ten seconds" {
  tab = open_puzzle(teapot)
  tab.click("Slow")
  tab.click("Glue on the paper")
  wait(5s)
  expect caption(tab) == "Move 1 of 2: Flip the sheet left to right"
  wait(4s)
  expect caption(tab) == "Move 2 of 2: Turn the sheet clockwise"
  wait(2s)
  expect caption(tab) == "Which way up now?"
}

test "by step, each move waits to be asked for, and the choice outlasts a reload" {
  tab = open_tab("/")
  tab.click("By step")
  tab.reload()
  tab.click("2. The Teapot")
  tab.click("Glue on the paper")
  wait(1m)
  expect tab.has_text(css(".caption"), "Move 1 of 2")
  tab.click("Next move")
  wait(3s)
  expect tab.is_visible("Which way up now?")
}

test "the moves wait while they're paused, or while the tab is hidden" {
  tab = open_tab("/")
  tab.click("Glue on the paper")
  wait(2s)
  tab.click("Pause")
  wait(1m)
  tab.click("Go on")
  tab.hide()
  wait(1m)
  tab.show()
  wait(500ms)
  expect tab.has_text(css(".caption"), "Move 1 of 1")
  wait(2s)
  expect tab.is_visible("Which way up now?")
}

test "someone who asked for less motion sees each move's arrow, and nothing travels" {
  tab = open_puzzle(teapot)
  tab.set_reduced_motion(true)
  tab.click("Glue on the paper")
  wait(2s)
  expect tab.count(css(".guide")) == 1
  expect (tab.attribute(css(".panel-lifted"), "style") else "").contains("rotateY(0deg)")
  wait(4s)
  expect tab.is_visible("Which way up now?")
}
