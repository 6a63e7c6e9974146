import test_tabs { css, wait }
import ./playing {
  caption, captions, chosen_badge, copy_link, give_answer, marks_for, pieces_in, review_of,
}
import ./rules/pieces { carry_all }
import ./rules/spelling { read_puzzle }
import ./samples {
  cat, cat_with_two_badges, teapot, teapot_mirrored, teapot_solution, teapot_with_a_stray_fish,
  teapot_with_three_badges, teapot_without_move_2,
}

with test_tabs

const design: List<Text> = ["fish on A2, pointing right", "bird on B4, pointing up"]
const flipped: List<Text> = ["fish on D2, pointing left", "bird on C4, pointing up"]
const solution: List<Text> = ["fish on C4, pointing up", "bird on A3, pointing right"]

test "the ghosts keep up with the pieces until the skipped move, and then stay behind" {
  tab = review_of(teapot, teapot_without_move_2)
  expect tab.texts(css(".moves li:last-child .badge")) == ["skipped?"]
  expect tab.count(css(".badge")) == 1

  tab.type("Moves made", "0")
  expect pieces_in(tab, ".real") == design and pieces_in(tab, ".ghosts") == design
  tab.type("Moves made", "1")
  expect pieces_in(tab, ".real") == flipped and pieces_in(tab, ".ghosts") == flipped
  expect caption(tab) == "Move 1 of 2: Flip the sheet left to right"
  tab.type("Moves made", "1.5")
  expect pieces_in(tab, ".real .panel-lifted") == flipped
  expect pieces_in(tab, ".ghosts .panel-resting") == flipped
  expect caption(tab) == "Move 2: the sheet moves, but your picture may have stayed put."
  tab.type("Moves made", "2")
  expect pieces_in(tab, ".real") == solution and pieces_in(tab, ".ghosts") == flipped
}

test "of several slips, the ghosts make the one whose move was chosen" {
  tab = review_of(teapot, teapot_with_three_badges)
  expect tab.texts(css(".badge")) == ["other way?", "order?", "other way?"]
  tab.click(css(".moves li:first-child .move"))
  wait(10s)
  expect pieces_in(tab, ".ghosts") == ["fish on A3, pointing right", "bird on B1, pointing down"]
  tab.click(css(".moves li:last-child .move"))
  expect pieces_in(tab, ".ghosts") == flipped
  wait(10s)
  expect pieces_in(tab, ".ghosts") == ["fish on B1, pointing down", "bird on D2, pointing left"]
}

test "a badge chooses its slip and replays its move, by pointer or by keyboard" {
  tab = review_of(teapot, teapot_with_three_badges)
  expect chosen_badge(tab) == "Move 1: other way?"
  match each("pointer", "enter", "space") {
    "pointer" => tab.click("Move 2: other way?")
    key => tab.press_in("Move 2: other way?", key)
  }

  expect chosen_badge(tab) == "Move 2: other way?" and tab.is_focused("Move 2: other way?")
  expect pieces_in(tab, ".real") == flipped and pieces_in(tab, ".ghosts") == flipped
  wait(10s)
  expect pieces_in(tab, ".real") == solution

  tab.click("Move 1: other way?")
  expect pieces_in(tab, ".real") == design
  wait(10s)
  expect pieces_in(tab, ".real") == flipped
  expect pieces_in(tab, ".ghosts") == ["fish on A3, pointing right", "bird on B1, pointing down"]
}

test "the whole replay, the slider and a move with no badge all keep the choice" {
  tab = review_of(cat, cat_with_two_badges)
  tab.click("Move 3: other way?")
  tab.click("See the replay")
  wait(10s)
  tab.type("Moves made", "1")
  tab.click(css(".moves li:nth-child(2) .move"))
  expect chosen_badge(tab) == "Move 3: other way?"
}

test "the move that was chosen in one review isn't still chosen in the next" {
  tab = review_of(teapot, teapot_with_three_badges)
  tab.click(css(".moves li:last-child .move"))
  tab.click("Try another")
  (_, puzzle) = read_puzzle(copy_link(tab)) else panic("the link can't be read")

  // On any teapot, making either move the other way gives the same answer as exchanging them.
  slipped = [puzzle.moves[0].other_way(), puzzle.moves[1]]
  give_answer(tab, marks_for(carry_all(puzzle.design.pieces, slipped, 4)))
  expect tab.texts(css(".badge")) == ["other way?", "order?", "other way?"]
  expect captions(tab, ["0.5"]) == ["Move 1: your picture may have gone the other way."]
}

test "the caption tells of the slip that the ghosts are making, and only at its move" {
  tab = review_of(cat, cat_with_two_badges)
  expect captions(tab, ["0", "0.5", "1.5", "2.5", "3"]) == [
    "This is how the mosaic began.",
    "Move 1: the sheet moves, but your picture may have stayed put.",
    "Move 2 of 3: Flip the left half top to bottom",
    "Move 3 of 3: Turn the sheet counterclockwise",
    "The solid pieces are real, and the dashed ones are your marks.",
  ]

  tab.click(css(".moves li:last-child .move"))
  expect captions(tab, ["0.5", "1.5", "2.5"]) == [
    "Move 1 of 3: Flip the sheet left to right",
    "Move 2 of 3: Flip the left half top to bottom",
    "Move 3: your picture may have gone the other way.",
  ]
}

test "an answer that no slip explains is traced back, and no move is blamed" {
  tab = review_of(teapot, teapot_with_a_stray_fish)
  expect tab.count(css(".badge")) == 0
  tab.type("Moves made", "0")
  expect pieces_in(tab, ".ghosts") == ["fish on D4, pointing right", "bird on B4, pointing up"]
  expect caption(tab) == "To land on your marks, they’d have had to start on the dashes."
}

test "a mirror image of the solution is traced back too" {
  tab = review_of(teapot, teapot_mirrored)
  expect captions(tab, ["0"]) == ["To land on your marks, they’d have had to start on the dashes."]
  expect pieces_in(tab, ".ghosts") == ["fish on A3, pointing right", "bird on B1, pointing down"]
}

test "the replay plays through see-through paper, can be paused, and ends on the review" {
  tab = review_of(teapot, teapot_with_a_stray_fish)
  tab.click("See the replay")
  wait(4s)
  tab.click("Pause")
  wait(1m)
  expect pieces_in(tab, ".real") == flipped and tab.count(css(".tracing.shown")) > 0
  tab.click("Play")
  wait(3s)
  expect pieces_in(tab, ".real") == solution and tab.count(css(".tracing.shown")) == 0
  expect tab.is_visible("Not quite") and tab.is_visible("Play")
}

test "a right answer has no ghosts" {
  tab = review_of(teapot, teapot_solution)
  tab.click("Play")
  expect pieces_in(tab, ".real") == design and pieces_in(tab, ".ghosts") == []
}

test "a smaller mosaic can be chosen in the middle of a replay" {
  tab = review_of(teapot, teapot_without_move_2)
  tab.click(css(".moves li:last-child .move"))
  wait(1s)
  tab.click("1. The Sailboat")
  wait(10s)
  expect tab.count(css(".piece")) == 1 and tab.is_visible("Glue on the paper")
}
