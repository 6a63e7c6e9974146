// The bench's rulers, and that its board is in sight along with the verdict.
import test_tabs { BrowserTab, css }
import ../playing { give_answer, is_in_window, open_puzzle }
import ../samples { teapot, teapot_without_move_2 }

with test_tabs

test "the larger sheet's rulers name all of its columns and rows" {
  tab = open_puzzle("mountain.leaf-F5-up.swap-left_right")
  expect tab.texts(css(".along-top span")) == ["A", "B", "C", "D", "E", "F"]
  expect tab.texts(css(".down-side span")) == ["1", "2", "3", "4", "5", "6"]
  expect tab.attribute(css(".piece"), "transform") == "translate(220 180) rotate(0)"
}

fn expect_board_and_verdict(tab: BrowserTab, headline: Str, height: Int, least_board_width: F64) {
  expect tab.texts(css(".verdict h3")) == [headline]
  for part in ["#board", ".along-top", ".verdict h3"] { expect is_in_window(tab, part, height) }
  expect tab.bounding_box(css("#board")).width >= least_board_width
  expect tab.is_focused(css(".verdict")) and not tab.overflows_horizontally(css("html"))
}

test "on a phone that's held sideways, the board and the verdict are in sight together" {
  set_time_limit(2m)
  (width, height, board_width) = each((667, 325, 173.0), (740, 360, 208.0), (844, 390, 238.0))
  tab = open_puzzle(teapot)
  tab.resize(width, height)
  give_answer(tab, teapot_without_move_2)
  expect_board_and_verdict(tab, "One slip would explain it", height, board_width)
}

const rooster = "rooster.fish-B2-down~bird-E6-left~leaf-F6-up~bee-D2-up.swap-top_bottom"
  + "~flip-bottom_left-top_bottom~turn-bottom_left-counterclockwise~flip-whole-left_right"
  + "~flip-bottom-left_right~turn-whole-counterclockwise"

// The slip's answer fits four sorts of slip, which makes the longest verdict in 1,500 deals.
table Answer | headline: Str                 | marks: Str {
  solution   | "Every piece in its place"    | "fish E5 down, bird C5 up, leaf C6 left, bee E3 left"
  slip       | "One slip would explain it"   | "fish E5 up, bird C5 up, leaf C6 left, bee E3 left"
  mirrored   | "Right pattern, wrong way up" | "fish E5 right, bird E3 left, leaf F3 up, bee C5 up"
  wild       | "Not quite"                   | "fish A1 up, bird B1 up, leaf C1 up, bee D1 up"
}

test "whatever the verdict on the largest mosaic, a sideways phone shows it with the board" {
  set_time_limit(2m)
  (width, height, board_width) = each((667, 325, 173.0), (740, 360, 208.0), (844, 390, 238.0))
  tab = open_puzzle(rooster)
  tab.resize(width, height)
  answer = Answer.all[each(0..Answer.all.size)]
  give_answer(tab, answer.marks)
  expect_board_and_verdict(tab, answer.headline, height, board_width)
}

test "on other screens too, the longest verdict leaves the board in sight, and no smaller" {
  set_time_limit(2m)
  (width, height) = each((568, 260), (600, 400), (720, 480), (932, 320), (390, 664), (1280, 800))
  tab = open_puzzle(rooster)
  tab.resize(width, height)
  tab.set_reduced_motion(each(false, true))
  board_width = tab.bounding_box(css("#board")).width
  give_answer(tab, Answer.slip.marks)
  expect_board_and_verdict(tab, Answer.slip.headline, height, board_width)
}
