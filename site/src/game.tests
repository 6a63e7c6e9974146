// The stages of a round.
import test_tabs { BrowserTab, css, wait }
import ./playing { mark, open_puzzle, watch_moves }
import ./samples { teapot, teapot_solution }

with test_tabs

fn ready_to_peel() -> BrowserTab {
  tab = open_puzzle(teapot)
  watch_moves(tab)
  mark(tab, teapot_solution)
  tab
}

test "the verdict waits about two seconds, until the paper is off" {
  tab = ready_to_peel()
  tab.click("Peel off the paper")
  wait(1.5s)
  expect tab.count(css(".verdict")) == 0
  wait(1s)
  expect tab.is_visible("Every piece in its place")
}

test "someone who asked for less motion gets the verdict at once" {
  tab = ready_to_peel()
  tab.set_reduced_motion(true)
  tab.click("Peel off the paper")
  wait(500ms)
  expect tab.is_visible("Every piece in its place")
}

test "the paper stays on until every piece is marked" {
  tab = open_puzzle(teapot)
  watch_moves(tab)
  tab.click("C4")
  expect tab.is_disabled("Peel off the paper")
  tab.click("A3")
  expect not tab.is_disabled("Peel off the paper")
}
