// The page as a whole.
import test_tabs { css, open_tab }
import ./playing { open_puzzle, peel, review_of, verdict_on, watch_moves }
import ./samples { teapot, teapot_without_move_1 }

with test_tabs

test "the round in README.md goes as it's shown" {
  tab = open_puzzle(teapot)
  watch_moves(tab)
  for _ in 0..4 { tab.click(css("#cell-D2")) }
  tab.click("C4")
  peel(tab)
  expect verdict_on(tab)
    == ["One slip would explain it", "Leaving out move 2 gives exactly your answer."]
  expect tab.is_visible("See the replay")
}

test "every stage of the largest mosaic fits a small phone" {
  set_time_limit(2m)
  tab = open_tab("/")
  tab.resize(340, 640)
  tab.click("8. The Rooster")
  expect not tab.overflows_horizontally(css("html"))
  watch_moves(tab)
  for cell in ["A1", "B1", "C1", "D1"] { tab.click(cell) }
  expect not tab.overflows_horizontally(css("html"))
  peel(tab)
  expect not tab.overflows_horizontally(css("html"))
}

test "clicking at random breaks nothing, from the start" {
  set_time_limit(3m)
  tab = open_tab("/")
  tab.set_frame_rate(10)
  tab.run_random_steps(60)
}

test "clicking at random breaks nothing, from a review" {
  set_time_limit(3m)
  tab = review_of(teapot, teapot_without_move_1)
  tab.run_random_steps(60)
}
