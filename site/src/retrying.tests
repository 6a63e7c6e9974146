// Another go at a puzzle, from the review of a wrong answer.
import test_tabs { BrowserTab, css, wait }
import ./playing {
  chosen_badge, copy_link, give_answer, is_in_window, mark, open_puzzle, peel, pieces_in, review_of,
  verdict_on, watch_moves,
}
import ./samples {
  lighthouse, lighthouse_flipped_in_move_2, mountain, mountain_unturned_in_move_2, snail,
  snail_with_five_badges, teapot, teapot_unturned_in_both_moves, teapot_with_three_badges,
}

with test_tabs

fn another_go_at_the_lighthouse() -> BrowserTab {
  tab = review_of(lighthouse, lighthouse_flipped_in_move_2)
  tab.click("Try again from move 2")
  tab
}

fn offers(tab: BrowserTab) -> List<Text> {
  tab.texts(css(".desk button")).filter(label => label.starts_with("Try again"))
}

// The board and the words beside it both have to show the start.
fn expect_another_go(tab: BrowserTab, title: Str, pieces: [Str], moves: Str) {
  expect tab.texts(css(".steps [aria-current=step]")) == ["Study"]
  expect tab.texts(css(".desk hgroup > *")) == [title, "Another go at the last puzzle."]
  expect pieces_in(tab, ".real") == pieces.map(it => "{it}")
  expect tab.texts(css(".starts li")) == pieces.map(it => "The {it.replace(" on", " starts on")}.")
  expect tab.has_text(css(".desk"), "while it makes {moves}.")
}

test "another go starts at the slip, by pointer or by keyboard, and its link is the shorter one" {
  tab = review_of(lighthouse, lighthouse_flipped_in_move_2)
  expect offers(tab) == ["Try again from move 2"]
  expect tab.texts(css(".desk .primary")) == ["See the replay"]
  match each("pointer", "enter", "space") {
    "pointer" => tab.click("Try again from move 2")
    key => tab.press_in("Try again from move 2", key)
  }

  starts = ["fish on C1, pointing down", "bird on A2, pointing right"]
  expect_another_go(tab, "The Lighthouse", starts, "2 moves")
  expect tab.attribute(css(".tile:first-child"), "transform") == "translate(30 30) rotate(0)"
  expect copy_link(tab)
    == "lighthouse.fish-C1-down~bird-A2-right.swap-top_bottom~flip-whole-left_right"

  // The address no longer names a puzzle that isn't the one on the board.
  expect tab.address() == "/"
}

test "it has the same solution, and a right answer isn't offered another" {
  tab = another_go_at_the_lighthouse()
  watch_moves(tab)
  expect tab.texts(css(".moves li"))
    == ["Swap the top and bottom halves", "Flip the sheet left to right"]
  expect tab.count(css("#board .piece")) == 0 and tab.is_disabled("Peel off the paper")
  mark(tab, "fish B3 down, bird D4 left")
  expect tab.count(css("#board .piece")) == 2
  peel(tab)
  expect verdict_on(tab)[0] == "Every piece in its place" and offers(tab) == []
}

test "a wrong answer to another go can be tried again in its turn" {
  tab = another_go_at_the_lighthouse()
  give_answer(tab, "fish C3 down, bird A4 right")
  expect verdict_on(tab)[1] == "Leaving out move 2 gives exactly your answer."
  tab.click("Try again from move 2")
  starts = ["fish on C3, pointing down", "bird on A4, pointing right"]
  expect_another_go(tab, "The Lighthouse", starts, "1 move")
  watch_moves(tab)
  expect tab.texts(css(".moves li")) == ["Flip the sheet left to right"]
}

test "the button follows the chosen badge, and can be pressed during the replay" {
  tab = review_of(snail, snail_with_five_badges)
  expect offers(tab) == ["Try again from move 1"]
  tab.click("Move 3: other way?")
  expect offers(tab) == ["Try again from move 3"]
  tab.click("Move 2: order?")
  wait(1s)
  expect tab.count(css(".guide")) == 1 and tab.count(css(".ghosts")) == 1
  tab.click("Try again from move 2")
  for pause in [0s, 10s] {
    wait(pause)
    expect tab.count(css(".guide, .ghosts, .tracing")) == 0
    starts = ["fish on D2, pointing left", "bird on C4, pointing up"]
    expect_another_go(tab, "The Snail", starts, "2 moves")
  }
}

test "with no slip named it starts from move 1, and the page asks before dropping it" {
  tab = review_of(teapot, teapot_unturned_in_both_moves)
  expect verdict_on(tab)[0] == "Not quite"
  tab.click("Try again from move 1")
  starts = ["fish on A2, pointing right", "bird on B4, pointing up"]
  expect_another_go(tab, "The Teapot", starts, "2 moves")
  expect copy_link(tab) == teapot
  tab.click("Glue on the paper")
  tab.click("5. The Cat")
  expect tab.is_visible("Leave this round?")
}

test "it keeps the larger sheet, and after it Try another deals a whole puzzle" {
  tab = review_of(mountain, mountain_unturned_in_move_2)
  tab.click("Try again from move 2")
  starts = ["fish on E2, pointing down", "bird on A5, pointing up", "leaf on D4, pointing left"]
  expect_another_go(tab, "The Mountain", starts, "1 move")
  expect tab.count(css(".tile")) == 36
  watch_moves(tab)
  expect tab.texts(css(".moves li")) == ["Flip the left half top to bottom"]
  for cell in ["A1", "B1", "C1"] { tab.click(cell) }
  peel(tab)
  tab.click("Try another")
  expect tab.texts(css(".desk hgroup > *"))
    == ["The Mountain", "A larger sheet, whose middle is cut out."]
  expect tab.has_text(css(".desk"), "while it makes 4 moves.")
}

// The twins are mirror images before move 3 and before move 4.
test "where the rest would be unfair, the button names the earlier move that it starts from" {
  moves = "flip-right-left_right~swap-top_bottom~turn-whole-clockwise"
  twins = "whale.fish-A3-down~fish-C3-down.flip-whole-top_bottom~{moves}"
  tab = review_of(twins, "fish A4 up, fish 2 D4 up")
  expect chosen_badge(tab) == "Move 4: skipped?"
  tab.click("Try again from move 2")
  expect copy_link(tab) == "whale.fish-A2-up~fish-C2-up.{moves}"
}

test "a second look and a chosen badge aren't carried into another go" {
  tab = open_puzzle(teapot)
  watch_moves(tab)
  tab.click("Look again")
  give_answer(tab, teapot_with_three_badges)
  tab.click("Move 1: order?")
  tab.click("Try again from move 1")
  expect tab.is_visible("Lay your own")
  give_answer(tab, teapot_with_three_badges)
  expect chosen_badge(tab) == "Move 1: other way?"
}

test "the button fits a small phone, and a press brings the board and its heading into sight" {
  set_time_limit(2m)
  tab = review_of(lighthouse, lighthouse_flipped_in_move_2)
  tab.resize(320, 640)
  box = tab.bounding_box("Try again from move 2")
  expect box.x >= 0.0 and box.x + box.width <= 320.0 and box.height >= 44.0
  expect not tab.overflows_horizontally("Try again from move 2")
  expect not tab.overflows_horizontally(css("html"))
  tab.click("Try again from move 2")
  for part in ["#board", ".desk hgroup"] { expect is_in_window(tab, part, 640) }
}
