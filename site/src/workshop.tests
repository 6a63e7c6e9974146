import test_tabs { BrowserTab, css }
import ./playing { mark, open_puzzle, pieces_in, watch_moves }
import ./samples { teapot }

with test_tabs

fn in_workshop(spelling: Str) -> BrowserTab {
  tab = open_puzzle(spelling)
  tab.click("Lay your own")
  tab
}

test "the workshop says how many pieces its tray has" {
  tab = in_workshop(teapot)
  expect tab.has_text(css(".desk"), "Set down up to six pieces, and tap one to turn it.")
  expect tab.count(css(".tray li")) == 6
}

test "a symmetric design is rejected, with its axis, until the symmetry is broken" {
  tab = in_workshop(teapot)
  expect tab.is_disabled("Use this design")
  mark(tab, "fish A2 right, fish 2 D2 left")
  expect tab.is_visible("Rejected. The pieces look the same when flipped left to right.")
  expect tab.attribute(css(".axis path:first-child"), "d") == "M0 -1.04 V1.04"
  expect tab.is_disabled("Use this design")

  tab.click("Point the fish 2 up")
  expect tab.is_visible("Accepted. Any flip or turn of this design would show.")
  expect tab.count(css(".axis")) == 0 and not tab.is_disabled("Use this design")
}

test "each symmetry of a pair of twins is named, and drawn where it lies" {
  // The first fish is on B1, pointing left. In a drawing, -1 -1 is the board's top left corner.
  ring = "M0 -0.2 A0.2 0.2 0 0 1 0 0.2 A0.2 0.2 0 0 1 0 -0.2"
  (twin, name, axis) = each(
    ("fish 2 C1 right", "flipped left to right", "M0 -1.04 V1.04"),
    ("fish 2 B4 left", "flipped top to bottom", "M-1.04 0 H1.04"),
    ("fish 2 A2 up", "flipped over the diagonal from the top left", "M-1.03 -1.03 L1.03 1.03"),
    ("fish 2 D3 down", "flipped over the diagonal from the bottom left", "M-1.03 1.03 L1.03 -1.03"),
    ("fish 2 C4 right", "given half a turn", ring),
  )

  tab = in_workshop(teapot)
  mark(tab, "fish B1 left")
  mark(tab, twin)
  expect tab.texts(css(".caption")) == ["Rejected. The pieces look the same when {name}."]
  expect tab.attribute(css(".axis path:first-child"), "d") == axis
  expect tab.attribute(css(".axis path:last-child"), "d") == axis
  expect tab.is_disabled("Use this design")
}

test "a design is judged on its own mosaic's sheet" {
  tab = in_workshop("mountain.fish-A1-up.swap-left_right")
  mark(tab, "fish A2 right, fish 2 D2 left")
  expect not tab.is_disabled("Use this design")
  tab.click("Pick up the fish 2")
  tab.click("F2")
  expect tab.is_visible("Rejected. The pieces look the same when flipped left to right.")
}

test "the player's design is the one that's played, with only the pieces that were set down" {
  tab = in_workshop(teapot)
  tab.click("Pick up the bee")
  mark(tab, "bee C1 left")
  tab.click("Use this design")
  expect tab.texts(css(".starts li")) == ["The bee starts on C1, pointing left."]
  expect tab.address() == "/"
  watch_moves(tab)
  expect tab.texts(css(".tray small")) == ["not placed"] and tab.count(css(".moves li")) == 2
}

test "going back brings back the puzzle, with none of the workshop's markers" {
  tab = in_workshop(teapot)
  tab.click("A1")
  tab.click("Back")
  expect pieces_in(tab, ".real") == ["fish on A2, pointing right", "bird on B4, pointing up"]
  watch_moves(tab)
  expect tab.texts(css(".tray small")) == ["not placed", "not placed"]
  tab.click("Look again")
  expect not tab.is_visible("Lay your own")
}

test "a design that a level's moves can't reach is explained, and can be mended" {
  tab = in_workshop("mountain.fish-A1-up.swap-left_right")
  tab.click("A1")
  tab.click("Use this design")
  expect tab.has_text(css(".toast"), "No moves were found that all matter to this design.")
  tab.click("C3")
  tab.click("Use this design")
  expect tab.count(css(".starts li")) == 2
}
