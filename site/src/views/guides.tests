import test_tabs { BrowserTab, css, wait }
import ../playing { open_puzzle, peel, review_of, watch_moves }
import ../rules/grid { Cell }
import ../rules/levels { Level }

with test_tabs

const six_moves = [
  "flip-left-top_bottom",
  "turn-bottom_left-counterclockwise",
  "swap-left_right",
  "flip-right-left_right",
  "swap-top_bottom",
  "turn-whole-clockwise",
]

fn in_review() -> BrowserTab {
  review_of("mountain.leaf-A1-right.{six_moves.join("~")}", "leaf A1 up")
}

// An attribute of a part of the guide, as each move in turn is announced.
fn at_each_move(tab: BrowserTab, part: Str, attribute: Str) -> List<Text> {
  List.filled_by(six_moves.size, made => {
    tab.type("Moves made", "{made}.2")
    target = css(".guide {part}")
    if tab.count(target) == 0 { "" } else { tab.attribute(target, attribute) else "" }
  })
}

test "each move is named for what it does" {
  expect in_review().texts(css(".moves .name")) == [
    "Flip the left half top to bottom",
    "Turn the bottom left quarter counterclockwise",
    "Swap the left and right halves",
    "Flip the right half left to right",
    "Swap the top and bottom halves",
    "Turn the sheet clockwise",
  ]
}

test "each move's cut, hinge and arrow are drawn where it happens" {
  tab = in_review()
  expect at_each_move(tab, ".cut", "d") == [
    "M0 0 H120 V240 H0 Z",
    "M0 120 H120 V240 H0 Z",
    "M120 0 V240",
    "M120 0 H240 V240 H120 Z",
    "M0 120 H240",
    "",
  ]

  expect at_each_move(tab, ".hinge", "d") == ["M0 120 H120", "", "", "M180 0 V240", "", ""]
  expect at_each_move(tab, ".arrow", "transform")
    == ["rotate(90)", "scale(-1 1)", "scale(1)", "scale(1)", "rotate(90)", "scale(1)"]
}

test "each kind of move has its own arrow, and a turn's goes clockwise until it's mirrored" {
  // The arc runs from the bottom, by the left and the top, to a head on the right that points down.
  turn = "M0 28 A28 28 0 1 1 28 2 M15 -8 L28 5 L40 -9"
  arrows = at_each_move(in_review(), ".arrow", "d")
  (flip, swap) = (arrows[0], arrows[2])
  expect arrows == [flip, turn, swap, flip, swap, turn]
  expect flip.starts_with("M-30 14 C") and swap.starts_with("M-30 -15 H30")
}

// An attribute of a part of each small picture in the list of moves.
fn in_each_icon(tab: BrowserTab, part: Str, attribute: Str) -> List<Text> {
  List.filled_by(six_moves.size, i => {
    tab.attribute(css(".moves li:nth-child({i + 1}) {part}"), attribute) else ""
  })
}

test "the small picture beside each move's name shows its panel, its seam and its arrow" {
  tab = in_review()
  whole = "M0 0 H240 V240 H0 Z"
  expect in_each_icon(tab, ".lifted", "d") == [
    "M0 0 H120 V240 H0 Z",
    "M0 120 H120 V240 H0 Z",
    whole,
    "M120 0 H240 V240 H120 Z",
    whole,
    whole,
  ]
  expect in_each_icon(tab, ".seam", "d")
    == ["M0 120 H120", "", "M120 0 V240", "M180 0 V240", "M0 120 H240", ""]
  for attribute in ["d", "transform"] {
    expect in_each_icon(tab, ".arrow", attribute) == at_each_move(tab, ".arrow", attribute)
  }
}

test "on the larger sheet, the small picture of the middle leaves a rim of one tile" {
  tab = open_puzzle("mountain.leaf-B2-up.turn-middle-clockwise")
  watch_moves(tab)
  expect tab.attribute(css(".moves .lifted"), "d") == "M40 40 H200 V200 H40 Z"
}

test "on either sheet, every panel's small picture shows the very cut that's made on the board" {
  level = each(Level.teapot, Level.mountain)
  panel = Panel.all.filter(it => it != :whole)[each(0..Panel.all.size - 1)]
  area = panel.area(level.side)
  corner = Cell { column: area.left, row: area.top }
  tab = open_puzzle("{level.name}.leaf-{corner.name()}-up.flip-{panel.name}-left_right")
  tab.set_frame_rate(10)
  tab.click("Glue on the paper")
  wait(2s)
  cut = tab.attribute(css(".guide .cut"), "d")
  expect tab.attribute(css(".moves .lifted"), "d") == cut

  wait(3s)
  tab.click("A1")
  peel(tab)
  expect tab.attribute(css(".moves .lifted"), "d") == cut
}
