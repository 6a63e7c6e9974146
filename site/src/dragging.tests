import test_tabs { BrowserTab, css, open_blank_tab }
import ./playing { open_puzzle, pieces_in, watch_moves }
import ./samples { teapot }

with test_tabs

const fish = "C4, fish pointing up"

fn with_fish_placed() -> BrowserTab {
  tab = open_puzzle(teapot)
  watch_moves(tab)
  tab.click("C4")
  tab
}

fn start_dragging_fish(tab: BrowserTab) {
  tab.point_at(fish, 20.0, 20.0)
  tab.pointer_down()
  tab.point_at("B2", 20.0, 20.0)
}

test "markers are dragged from the tray, across the board, and off it" {
  tab = with_fish_placed()
  tab.drag("Pick up the bird", "A3")
  tab.drag(fish, "D1")
  expect pieces_in(tab, ".marks") == ["fish on D1, pointing up", "bird on A3, pointing up"]
  tab.drag("D1, fish pointing up", css("h1"))
  expect pieces_in(tab, ".marks") == ["bird on A3, pointing up"]
  tab.click("B2")
  expect pieces_in(tab, ".marks") == ["fish on B2, pointing up", "bird on A3, pointing up"]
}

test "on the larger sheet, a marker is dropped on the cell that's under the pointer" {
  tab = open_puzzle("mountain.leaf-F5-up.swap-left_right")
  watch_moves(tab)
  tab.drag("Pick up the leaf", "E6")
  expect pieces_in(tab, ".marks") == ["leaf on E6, pointing up"]
}

test "a drag that comes back to its cell doesn't turn the marker, but a shaky tap does" {
  tab = with_fish_placed()
  start_dragging_fish(tab)
  expect tab.count(css(".in-hand")) == 1
  tab.point_at(fish, 20.0, 20.0)
  tab.pointer_up()
  expect pieces_in(tab, ".marks") == ["fish on C4, pointing up"]

  tab.pointer_down()
  tab.point_at(fish, 23.0, 23.0)
  tab.pointer_up()
  expect pieces_in(tab, ".marks") == ["fish on C4, pointing right"]
}

test "a drag is dropped if the paper is peeled in the middle of it" {
  tab = with_fish_placed()
  tab.click("A3")
  start_dragging_fish(tab)
  tab.press_in("Peel off the paper", "enter")
  tab.pointer_up()
  expect tab.count(css(".in-hand")) == 0
  expect pieces_in(tab, ".marks") == ["fish on C4, pointing up", "bird on A3, pointing up"]
}

test "a finger can drag a marker, and its next tap still turns it" {
  tab = open_blank_tab()
  tab.add_touch_screen()
  tab.visit("/?sheet={teapot}")
  watch_moves(tab)
  tab.tap("C4")
  tab.finger_down(fish, 20.0, 20.0)
  tab.finger_move("B2", 20.0, 20.0)
  tab.finger_up()
  tab.tap("B2, fish pointing up")
  expect pieces_in(tab, ".marks") == ["fish on B2, pointing right"]
}

fn on_a_phone() -> BrowserTab {
  tab = open_blank_tab()
  tab.add_touch_screen()
  tab.resize(390, 700)
  tab.visit("/?sheet={teapot}")
  tab
}

test "a swipe on a marker's name scrolls toward the button below, and leaves the marker be" {
  tab = on_a_phone()
  watch_moves(tab)
  tab.tap("C4")
  top = tab.bounding_box(css("#board")).y
  tab.finger_down("Pick up the fish", 100.0, 20.0)
  tab.finger_move("Pick up the fish", 100.0, -60.0)
  tab.finger_up()
  expect pieces_in(tab, ".marks") == ["fish on C4, pointing up"]
  expect tab.bounding_box(css("#board")).y < top
}

test "in the tray, a finger only moves a marker if it starts on the piece itself" {
  set_time_limit(3m)
  tab = on_a_phone()
  if each(false, true) { tab.tap("Lay your own") } else { watch_moves(tab) }
  tab.tap("C4")

  row = css(".tray li:first-child")
  box = tab.bounding_box(row)
  piece = tab.bounding_box(css(".tray li:first-child .piece-icon"))
  beside_piece = piece.x + piece.width - box.x + 4.0
  for step in 0..6 {
    x = beside_piece + (box.width - beside_piece) * F64(step) / 6.0
    for (across, down) in [(0.0, -200.0), (0.0, 60.0), (-50.0, 0.0)] {
      tab.finger_down(row, x, box.height / 2.0)
      tab.finger_move(row, x + across, box.height / 2.0 + down)
      tab.finger_up()
      expect pieces_in(tab, ".marks") == ["fish on C4, pointing up"]
    }
  }

  // The swipes have scrolled down the page, so bring the top of the board back into the window.
  tab.scroll_by(row, 0.0, tab.bounding_box(css("#board")).y)
  tab.finger_down(css(".tray li:first-child .piece-icon"), 0.0, 0.0)
  tab.finger_move("B3", 20.0, 20.0)
  tab.finger_up()
  expect pieces_in(tab, ".marks") == ["fish on B3, pointing up"]
}

test "a swipe beside the piece that's too short to scroll leaves the marker be" {
  tab = on_a_phone()
  watch_moves(tab)
  tab.tap("C4")
  tab.finger_down("Pick up the fish", 100.0, 20.0)
  tab.finger_move("Pick up the fish", 100.0, 8.0)
  tab.finger_up()
  expect pieces_in(tab, ".marks") == ["fish on C4, pointing up"]
}
