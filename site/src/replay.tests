// The replay, and what the ghosts do in it.
import test_tabs { BrowserTab, css, open_tab, wait }
import ./playing {
  caption, captions, choose_badge, chosen_badge, copy_link, expect_pieces, give_answer, marks_for,
  pieces_in, review_of,
}
import ./rules/pieces { carry_all }
import ./rules/slips { follow }
import ./rules/spelling { read_puzzle, spell }
import ./samples {
  cat, cat_with_two_badges, dealt_slips, lighthouse, lighthouse_flipped_in_move_2, lone_fish,
  lone_fish_with_four_badges_on_move_1, mountain, mountain_whole_sheet_in_move_1, snail,
  snail_with_five_badges, teapot, teapot_mirrored, teapot_solution, teapot_unturned_in_move_1,
  teapot_with_a_stray_fish, teapot_with_three_badges, teapot_without_move_2,
}

with test_tabs

// The teapot's pieces at the start, after move 1 and at the end.
const design: List<Text> = ["fish on A2, pointing right", "bird on B4, pointing up"]
const flipped: List<Text> = ["fish on D2, pointing left", "bird on C4, pointing up"]
const solution: List<Text> = ["fish on C4, pointing up", "bird on A3, pointing right"]

// The real fish and then its ghost, once the slider says that this many moves have been made.
fn fish_after(tab: BrowserTab, made: Int) -> List<Text> {
  tab.type("Moves made", "{made}")
  [".real", ".ghosts"].map(layer => pieces_in(tab, layer)[0])
}

// What the ghosts do.

test "a right answer has no ghosts" {
  tab = review_of(teapot, teapot_solution)
  tab.click("Play")
  expect pieces_in(tab, ".real") == design and pieces_in(tab, ".ghosts") == []
}

test "the ghosts keep up with the pieces until the skipped move, and then stay behind" {
  tab = review_of(teapot, teapot_without_move_2)
  expect tab.texts(css(".moves li:last-child .badge")) == ["skipped?"]
  expect tab.count(css(".badge")) == 1

  tab.type("Moves made", "0")
  expect pieces_in(tab, ".real") == design and pieces_in(tab, ".ghosts") == design
  tab.type("Moves made", "1")
  expect pieces_in(tab, ".real") == flipped and pieces_in(tab, ".ghosts") == flipped
  expect caption(tab) == "Move 1 of 2: Flip the sheet left to right"
  tab.type("Moves made", "1.5")
  expect pieces_in(tab, ".real .panel-lifted") == flipped
  expect pieces_in(tab, ".ghosts .panel-resting") == flipped
  expect caption(tab) == "Move 2: the sheet moves, but your picture may have stayed put."
  tab.type("Moves made", "2")
  expect pieces_in(tab, ".real") == solution and pieces_in(tab, ".ghosts") == flipped
}

test "with a slip of the tips, a ghost reaches its piece's cell pointing as it did" {
  tab = review_of(teapot, teapot_unturned_in_move_1)
  expect fish_after(tab, 1) == ["fish on D2, pointing left", "fish on D2, pointing right"]
  expect captions(tab, ["0.5"])
    == ["Move 1: your pieces may have traveled without turning their tips."]
}

test "ghosts are drawn over the pieces, with a bold tip, just while they make a slip of the tips" {
  tab = review_of(lone_fish, lone_fish_with_four_badges_on_move_1)
  expect tab.count(css(".ghosts ~ .real")) == 1 and not tab.is_visible(css(".ghosts .tip"))
  tab.click("Move 1: tips?")
  expect tab.count(css(".real ~ .ghosts")) == 1 and tab.is_visible(css(".ghosts .tip"))
  expect tab.count(css(".ghosts")) == 1 and not tab.is_visible(css(".real .tip"))
}

test "in a real browser, a ghost whose tip isn't turned stays with its piece, and keeps its shape" {
  set_time_limit(2m)
  (move, cell, facing) = each(
    ("flip-whole-left_right", "F1", "right"),
    ("flip-left-top_bottom", "A6", "up"),
    ("turn-top_left-clockwise", "C1", "up"),
  )

  tab = review_of("mountain.leaf-A1-{facing}.{move}", "leaf {cell} {facing}")
  at_rest = tab.bounding_box(css(".ghosts .body"))
  for moment in ["0.2", "0.5", "0.6", "0.75", "0.95"] {
    tab.type("Moves made", moment)
    (ghost, real) = (tab.bounding_box(css(".ghosts .body")), tab.bounding_box(css(".real .body")))
    expect (ghost.width - at_rest.width).hypot(ghost.height - at_rest.height) < 0.1

    // A drop is longer toward its tip, so two that point different ways differ a little in center.
    across = ghost.x + ghost.width / 2.0 - real.x - real.width / 2.0
    down = ghost.y + ghost.height / 2.0 - real.y - real.height / 2.0
    expect across.hypot(down) < at_rest.width / 10.0
  }
}

test "with a swap that was taken for a flip, the ghosts flip" {
  tab = review_of(lighthouse, lighthouse_flipped_in_move_2)
  expect fish_after(tab, 2) == ["fish on C3, pointing down", "fish on C4, pointing up"]
  expect captions(tab, ["1.5"]) == ["Move 2: the halves swap, but your picture may have flipped."]
}

test "with a panel's move that was made on the whole sheet, every ghost makes it" {
  tab = review_of(mountain, mountain_whole_sheet_in_move_1)
  expect captions(tab, ["0.5"])
    == ["Move 1: one panel moves, but you may have moved the whole sheet."]
  expect pieces_in(tab, ".real .panel-resting") == ["bird on A5, pointing up"]
  expect pieces_in(tab, ".ghosts .panel-lifted").size == 3
}

test "an exchange's badge replays both moves, and the ghosts make the later one first" {
  tab = review_of(snail, snail_with_five_badges)
  tab.click("Move 2: order?")
  expect tab.value("Moves made") == "1" and chosen_badge(tab) == "Move 2: order?"
  wait(10s)
  expect tab.value("Moves made") == "3"
  expect [1, 2, 3].map(made => fish_after(tab, made)[1])
    == ["fish on D2, pointing left", "fish on A2, pointing right", "fish on C1, pointing down"]
  expect captions(tab, ["0.5", "1.5", "2.5"]) == [
    "Move 1 of 3: Flip the sheet left to right",
    "Move 2: your picture may have made move 3 first.",
    "Move 3: your picture may have made move 2 only now.",
  ]
}

test "on every mosaic, and for every sort of slip, the ghosts are where that slip takes them" {
  set_time_limit(2m)
  dealt = dealt_slips()[each(0..dealt_slips().size)]
  (puzzle, side) = (dealt.puzzle, dealt.level.side)
  tab = review_of(spell(dealt.level, puzzle), marks_for(dealt.answer()))
  expect_pieces(tab, ".ghosts", dealt.answer(), side)

  choose_badge(tab, dealt.slip)
  steps = dealt.slip.applied_to(puzzle.moves)
  for made in 0..=steps.size {
    tab.type("Moves made", "{made}")
    expect_pieces(tab, ".ghosts", follow(puzzle.design.pieces, steps[..made], side), side)
  }
}

test "the caption tells of the slip that the ghosts are making, and only at its move" {
  tab = review_of(cat, cat_with_two_badges)
  expect captions(tab, ["0", "0.5", "1.5", "2.5", "3"]) == [
    "This is how the mosaic began.",
    "Move 1: the sheet moves, but your picture may have stayed put.",
    "Move 2 of 3: Flip the left half top to bottom",
    "Move 3 of 3: Turn the sheet counterclockwise",
    "The solid pieces are real, and the dashed ones are your marks.",
  ]

  tab.click(css(".moves li:last-child .move"))
  expect captions(tab, ["0.5", "1.5", "2.5"]) == [
    "Move 1 of 3: Flip the sheet left to right",
    "Move 2 of 3: Flip the left half top to bottom",
    "Move 3: your picture may have gone the other way.",
  ]
}

test "an answer that no slip explains is traced back, and no move is blamed" {
  tab = review_of(teapot, teapot_with_a_stray_fish)
  expect tab.count(css(".badge")) == 0
  tab.type("Moves made", "0")
  expect pieces_in(tab, ".ghosts") == ["fish on D4, pointing right", "bird on B4, pointing up"]
  expect caption(tab) == "To land on your marks, they’d have had to start on the dashes."
}

test "a mirror image of the solution is traced back too" {
  tab = review_of(teapot, teapot_mirrored)
  expect captions(tab, ["0"]) == ["To land on your marks, they’d have had to start on the dashes."]
  expect pieces_in(tab, ".ghosts") == ["fish on A3, pointing right", "bird on B1, pointing down"]
}

// Which slip is chosen.

test "until one is chosen, the ghosts make the first slip that's named" {
  tab = review_of(snail, snail_with_five_badges)
  expect chosen_badge(tab) == "Move 1: other way?"
  expect fish_after(tab, 1)[1] == "fish on A3, pointing right"
}

test "of several slips, the ghosts make the one whose move was chosen" {
  tab = review_of(teapot, teapot_with_three_badges)
  expect tab.texts(css(".badge")) == ["other way?", "order?", "other way?"]
  tab.click(css(".moves li:first-child .move"))
  wait(10s)
  expect pieces_in(tab, ".ghosts") == ["fish on A3, pointing right", "bird on B1, pointing down"]
  tab.click(css(".moves li:last-child .move"))
  expect pieces_in(tab, ".ghosts") == flipped
  wait(10s)
  expect pieces_in(tab, ".ghosts") == ["fish on B1, pointing down", "bird on D2, pointing left"]
}

test "a badge chooses its slip and replays its move, by pointer or by keyboard" {
  tab = review_of(teapot, teapot_with_three_badges)
  expect chosen_badge(tab) == "Move 1: other way?"
  match each("pointer", "enter", "space") {
    "pointer" => tab.click("Move 2: other way?")
    key => tab.press_in("Move 2: other way?", key)
  }

  expect chosen_badge(tab) == "Move 2: other way?" and tab.is_focused("Move 2: other way?")
  expect pieces_in(tab, ".real") == flipped and pieces_in(tab, ".ghosts") == flipped
  wait(10s)
  expect pieces_in(tab, ".real") == solution

  tab.click("Move 1: other way?")
  expect pieces_in(tab, ".real") == design
  wait(10s)
  expect pieces_in(tab, ".real") == flipped
  expect pieces_in(tab, ".ghosts") == ["fish on A3, pointing right", "bird on B1, pointing down"]
}

test "a press on a move replays it alone, and chooses its first badge" {
  tab = review_of(snail, snail_with_five_badges)
  tab.click("Move 2: order?")
  tab.click(css(".moves li:nth-child(2) .move"))
  wait(10s)
  expect tab.value("Moves made") == "2" and chosen_badge(tab) == "Move 2: other way?"
}

test "the whole replay, the slider and a move with no badge all keep the choice" {
  tab = review_of(cat, cat_with_two_badges)
  tab.click("Move 3: other way?")
  tab.click("See the replay")
  wait(10s)
  tab.type("Moves made", "1")
  tab.click(css(".moves li:nth-child(2) .move"))
  expect chosen_badge(tab) == "Move 3: other way?"
}

test "the move that was chosen in one review isn't still chosen in the next" {
  tab = review_of(teapot, teapot_with_three_badges)
  tab.click(css(".moves li:last-child .move"))
  tab.click("Try another")
  (_, puzzle) = read_puzzle(copy_link(tab)) else panic("the link can't be read")

  // On any teapot, making either move the other way gives the same answer as exchanging them.
  slipped = [puzzle.moves[0].other_way(), puzzle.moves[1]]
  give_answer(tab, marks_for(carry_all(puzzle.design.pieces, slipped, 4)))
  expect tab.texts(css(".badge")) == ["other way?", "order?", "other way?"]
  expect captions(tab, ["0.5"]) == ["Move 1: your picture may have gone the other way."]
}

// How the replay plays.

test "the replay plays through see-through paper, can be paused, and ends on the review" {
  tab = review_of(teapot, teapot_with_a_stray_fish)
  tab.click("See the replay")
  wait(4s)
  tab.click("Pause")
  wait(1m)
  expect pieces_in(tab, ".real") == flipped and tab.count(css(".tracing.shown")) > 0
  tab.click("Play")
  wait(3s)
  expect pieces_in(tab, ".real") == solution and tab.count(css(".tracing.shown")) == 0
  expect tab.is_visible("Not quite") and tab.is_visible("Play")
}

test "by step, an exchange is still replayed whole, and the full replay still waits after a move" {
  tab = review_of(snail, snail_with_five_badges)
  open_tab("/").click("By step")
  tab.click("Move 1: order?")
  wait(10s)
  expect tab.value("Moves made") == "2"
  tab.click("See the replay")
  wait(10s)
  expect tab.value("Moves made") == "1"
}

test "a smaller mosaic can be chosen in the middle of a replay" {
  tab = review_of(teapot, teapot_without_move_2)
  tab.click(css(".moves li:last-child .move"))
  wait(1s)
  tab.click("1. The Sailboat")
  wait(10s)
  expect tab.count(css(".piece")) == 1 and tab.is_visible("Glue on the paper")
}
