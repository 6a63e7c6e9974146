import test_tabs { BrowserTab, css }
import ./playing { icon_turns, open_puzzle, pieces_in, watch_moves }
import ./samples { teapot }

with test_tabs

fn ready_to_mark() -> BrowserTab {
  tab = open_puzzle(teapot)
  watch_moves(tab)
  tab
}

test "the tray gives nothing away, and the moves stay listed" {
  tab = ready_to_mark()
  expect tab.texts(css(".tray small")) == ["not placed", "not placed"]
  expect tab.attribute("Point the fish up", "aria-pressed") == "true"
  expect tab.count(css(".piece, .tile")) == 0
  expect tab.texts(css(".moves li")) == ["Flip the sheet left to right", "Turn the sheet clockwise"]
}

test "a tap places a marker, another turns it, and the tray aims it" {
  tab = ready_to_mark()
  tab.click("C4")
  tab.click("C4, fish pointing up")
  tab.click("Point the bird left")
  tab.click("A3")
  expect pieces_in(tab, ".marks") == ["fish on C4, pointing right", "bird on A3, pointing left"]
  expect tab.texts(css(".tray small")) == ["on C4", "on A3"]
  expect icon_turns(tab, ".tray svg", ["fish", "bird"]) == ["rotate(90)", "rotate(270)"]
  arrow = css(`[aria-label="Point the bird left"] svg`)
  expect (tab.attribute(arrow, "style") else "").contains("rotate: 270deg")

  tab.click("Pick up the fish")
  tab.click("B1")
  expect tab.texts(css(".tray small")) == ["on B1", "on A3"]
}

test "the keys alone can place, turn and remove a marker" {
  tab = ready_to_mark()
  for key in ["left", "up", "right", "down", "down", "enter", "space"] { tab.press(key) }
  expect pieces_in(tab, ".marks") == ["fish on B3, pointing right"]
  tab.press("delete")
  expect pieces_in(tab, ".marks") == []
}
