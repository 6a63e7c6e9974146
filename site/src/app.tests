import test_tabs { BrowserTab, css, open_tab, wait }
import ./playing { open_puzzle, peel, review_of, watch_moves }
import ./samples { teapot, teapot_without_move_1 }

with test_tabs

test "choosing a mosaic lays out its tiles and pieces" {
  tab = open_tab("/")
  expect tab.count(css(".tile")) == 16 and tab.count(css(".piece")) == 1
  tab.click("8. The Rooster")
  expect tab.count(css(".tile")) == 36 and tab.count(css(".piece")) == 4
}

test "a mosaic deals another puzzle each time that it's chosen, and on each visit" {
  tab = open_tab("/")
  var designs = Set<List<Text>>()
  for _ in 0..2 {
    for _ in 0..2 {
      tab.click("8. The Rooster")
      designs.add(tab.texts(css(".starts li")))
    }

    tab.reload()
  }

  expect designs.size == 4
}

test "the paper hides every piece, and the moves are named one at a time" {
  tab = open_tab("/")
  tab.click("2. The Teapot")
  tab.click("Glue on the paper")
  wait(2s)
  expect tab.count(css(".paper")) == 16 and tab.count(css(".piece, .tile, .starts")) == 0
  expect tab.has_text(css(".caption"), "Move 1 of 2")
  expect tab.texts(css(".moves li"))[1] == "Still to come"
  wait(3s)
  expect tab.has_text(css(".caption"), "Move 2 of 2") and not tab.is_visible("Still to come")
  wait(2s)
  expect tab.is_visible("Which way up now?")
}

test "the moves wait while they're paused, or while the tab is hidden" {
  tab = open_tab("/")
  tab.click("Glue on the paper")
  wait(2s)
  tab.click("Pause")
  wait(1m)
  tab.click("Go on")
  tab.hide()
  wait(1m)
  tab.show()
  wait(500ms)
  expect tab.has_text(css(".caption"), "Move 1 of 1")
  wait(2s)
  expect tab.is_visible("Which way up now?")
}

test "by step, each move waits to be asked for, and the choice outlasts a reload" {
  tab = open_tab("/")
  tab.click("By step")
  tab.reload()
  tab.click("2. The Teapot")
  tab.click("Glue on the paper")
  wait(1m)
  expect tab.has_text(css(".caption"), "Move 1 of 2")
  tab.click("Next move")
  wait(3s)
  expect tab.is_visible("Which way up now?")
}

test "choosing another mosaic stops the moves, whenever it's done" {
  for delay in [300ms, 2s] {
    tab = open_tab("/")
    tab.click("8. The Rooster")
    tab.click("Glue on the paper")
    wait(delay)
    tab.click("1. The Sailboat")
    tab.click("Leave")
    wait(10s)
    expect tab.count(css(".piece")) == 1 and tab.count(css(".paper, .guide")) == 0
  }
}

test "someone who asked for less motion sees each move's arrow, and nothing travels" {
  tab = open_puzzle(teapot)
  tab.set_reduced_motion(true)
  tab.click("Glue on the paper")
  wait(2s)
  expect tab.count(css(".guide")) == 1
  expect (tab.attribute(css(".panel-lifted"), "style") else "").contains("rotateY(0deg)")
  wait(4s)
  expect tab.is_visible("Which way up now?")
}

fn center_of(tab: BrowserTab, target: Str) -> (F64, F64) {
  box = tab.bounding_box(target)
  (box.x + box.width / 2.0, box.y + box.height / 2.0)
}

test "in a real browser, each move carries a piece to the very place where it's next drawn" {
  set_time_limit(2m)
  moves = "flip-left-top_bottom~turn-bottom_left-clockwise~swap-left_right~flip-whole-left_right"
    + "~swap-top_bottom~turn-whole-counterclockwise"
  tab = review_of("mountain.leaf-A2-right.{moves}", "leaf A1 up")
  for made in 1..=6 {
    tab.type("Moves made", "{made - 1}.95")
    carried = center_of(tab, css(".real .body"))
    tab.type("Moves made", "{made}")
    landed = center_of(tab, css(".real .body"))
    expect (carried.0 - landed.0).hypot(carried.1 - landed.1) < 1.0
  }
}

test "every stage of the largest mosaic fits a small phone" {
  set_time_limit(2m)
  tab = open_tab("/")
  tab.resize(340, 640)
  tab.click("8. The Rooster")
  expect not tab.overflows_horizontally(css("html"))
  watch_moves(tab)
  for cell in ["A1", "B1", "C1", "D1"] { tab.click(cell) }
  expect not tab.overflows_horizontally(css("html"))
  peel(tab)
  expect not tab.overflows_horizontally(css("html"))
}

test "clicking at random breaks nothing, from the start" {
  set_time_limit(3m)
  tab = open_tab("/")
  tab.set_frame_rate(10)
  tab.run_random_steps(60)
}

test "clicking at random breaks nothing, from a review" {
  set_time_limit(3m)
  tab = review_of(teapot, teapot_without_move_1)
  tab.run_random_steps(60)
}
