// The stages of a round.
import test_tabs { BrowserTab, css, open_tab, wait }
import ./playing { mark, open_puzzle, pieces_in, watch_moves }
import ./samples { teapot, teapot_solution }

with test_tabs

test "choosing a mosaic lays out its tiles and pieces" {
  tab = open_tab("/")
  expect tab.count(css(".tile")) == 16 and tab.count(css(".piece")) == 1
  tab.click("8. The Rooster")
  expect tab.count(css(".tile")) == 36 and tab.count(css(".piece")) == 4
}

test "a mosaic deals another puzzle each time that it's chosen, and on each visit" {
  tab = open_tab("/")
  var designs = Set<List<Text>>()
  for _ in 0..2 {
    for _ in 0..2 {
      tab.click("8. The Rooster")
      designs.add(tab.texts(css(".starts li")))
    }

    tab.reload()
  }

  expect designs.size == 4
}

test "the paper hides every piece, and the moves are named one at a time" {
  tab = open_tab("/")
  tab.click("2. The Teapot")
  tab.click("Glue on the paper")
  wait(2s)
  expect tab.count(css(".paper")) == 16 and tab.count(css(".piece, .tile, .starts")) == 0
  expect tab.has_text(css(".caption"), "Move 1 of 2")
  expect tab.texts(css(".moves li"))[1] == "Still to come"
  wait(3s)
  expect tab.has_text(css(".caption"), "Move 2 of 2") and not tab.is_visible("Still to come")
  wait(2s)
  expect tab.is_visible("Which way up now?")
}

test "another look shows the same design, and keeps the marks" {
  tab = open_puzzle(teapot)
  watch_moves(tab)
  tab.click("C4")
  tab.click("Look again")
  expect pieces_in(tab, ".board") == ["fish on A2, pointing right", "bird on B4, pointing up"]
  watch_moves(tab)
  expect pieces_in(tab, ".marks") == ["fish on C4, pointing up"]
}

test "marks don't carry over to another mosaic, even after another look" {
  tab = open_puzzle(teapot)
  watch_moves(tab)
  tab.click("C4")
  tab.click("Look again")
  tab.click("5. The Cat")
  tab.click("Leave")
  watch_moves(tab)
  expect tab.texts(css(".tray small")) == ["not placed", "not placed", "not placed"]
}

test "the paper stays on until every piece is marked" {
  tab = open_puzzle(teapot)
  watch_moves(tab)
  tab.click("C4")
  expect tab.is_disabled("Peel off the paper")
  tab.click("A3")
  expect not tab.is_disabled("Peel off the paper")
}

fn ready_to_peel() -> BrowserTab {
  tab = open_puzzle(teapot)
  watch_moves(tab)
  mark(tab, teapot_solution)
  tab
}

test "the verdict waits about two seconds, until the paper is off" {
  tab = ready_to_peel()
  tab.click("Peel off the paper")
  wait(1.5s)
  expect tab.count(css(".verdict")) == 0
  wait(1s)
  expect tab.is_visible("Every piece in its place")
}

test "someone who asked for less motion gets the verdict at once" {
  tab = ready_to_peel()
  tab.set_reduced_motion(true)
  tab.click("Peel off the paper")
  wait(500ms)
  expect tab.is_visible("Every piece in its place")
}
