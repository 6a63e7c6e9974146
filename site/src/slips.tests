// Each sort of slip, from the review's sentence to what the ghosts do, with answers worked by hand.
import test_tabs { BrowserTab, css, open_tab, wait }
import ./playing { captions, chosen_badge, pieces_in, review_of, verdict_on }
import ./samples {
  lighthouse, lighthouse_flipped_in_move_2, lone_fish, lone_fish_with_four_badges_on_move_1,
  mountain, mountain_unturned_in_move_2, mountain_whole_sheet_in_move_1, snail,
  snail_with_five_badges, teapot, teapot_unturned_in_both_moves, teapot_unturned_in_move_1,
}

with test_tabs

const whale = "whale.fish-A1-right~fish-C2-down~bee-B4-left"
  + ".turn-top_left-clockwise~swap-left_right~flip-whole-top_bottom"

// Each move's badges.
fn badges(tab: BrowserTab) -> List<Text> {
  List.filled_by(tab.count(css(".moves li")), i => {
    tab.texts(css(".moves li:nth-child({i + 1}) .badge")).join(" ")
  })
}

// The real fish and then its ghost, once the slider says that this many moves have been made.
fn fish_after(tab: BrowserTab, made: Int) -> List<Text> {
  tab.type("Moves made", "{made}")
  [".real", ".ghosts"].map(layer => pieces_in(tab, layer)[0])
}

test "tips that weren't turned are named, and the ghost reaches its cell pointing as it did" {
  tab = review_of(teapot, teapot_unturned_in_move_1)
  expect verdict_on(tab)[1] == "Not turning the tips in move 1 gives exactly your answer."
  expect badges(tab) == ["tips?", ""]
  expect fish_after(tab, 1) == ["fish on D2, pointing left", "fish on D2, pointing right"]
  expect captions(tab, ["0.5"])
    == ["Move 1: your pieces may have traveled without turning their tips."]
}

test "ghosts are drawn over the pieces, with a bold tip, just while they make a slip of the tips" {
  tab = review_of(lone_fish, lone_fish_with_four_badges_on_move_1)
  expect tab.count(css(".ghosts ~ .real")) == 1 and not tab.is_visible(css(".ghosts .tip"))
  tab.click("Move 1: tips?")
  expect tab.count(css(".real ~ .ghosts")) == 1 and tab.is_visible(css(".ghosts .tip"))
  expect tab.count(css(".ghosts")) == 1 and not tab.is_visible(css(".real .tip"))
}

test "four badges on one move come in order, and fit a small phone" {
  set_time_limit(2m)
  tab = review_of(lone_fish, lone_fish_with_four_badges_on_move_1)
  tab.resize(320, 640)
  expect badges(tab) == ["skipped? other way? tips? order?", "tips?"]
  expect not tab.overflows_horizontally(css("html"))
    and not tab.overflows_horizontally(css(".moves"))
  expect tab.bounding_box(css(".moves li:first-child .move")).width > 200.0
}

test "an answer that takes two slips is blamed on neither" {
  tab = review_of(teapot, teapot_unturned_in_both_moves)
  expect verdict_on(tab) == ["Not quite", "No single slip gives your whole answer."]
  expect badges(tab) == ["", ""]
}

test "tips that weren't turned on one panel are named" {
  tab = review_of(mountain, mountain_unturned_in_move_2)
  expect verdict_on(tab)[1] == "Not turning the tips in move 2 gives exactly your answer."
}

test "a link in which a slip of the tips gives the solution still opens, and can be solved" {
  tab = review_of(
    "teapot.fish-A2-up~bird-B4-down.flip-whole-left_right~turn-whole-clockwise",
    "fish C4 right, bird A3 left",
  )

  expect verdict_on(tab)[0] == "Every piece in its place" and badges(tab) == ["", ""]
}

test "in a real browser, a ghost whose tip isn't turned stays with its piece, and keeps its shape" {
  set_time_limit(2m)
  (move, cell, facing) = each(
    ("flip-whole-left_right", "F1", "right"),
    ("flip-left-top_bottom", "A6", "up"),
    ("turn-top_left-clockwise", "C1", "up"),
  )

  tab = review_of("mountain.leaf-A1-{facing}.{move}", "leaf {cell} {facing}")
  at_rest = tab.bounding_box(css(".ghosts .body"))
  for moment in ["0.2", "0.5", "0.6", "0.75", "0.95"] {
    tab.type("Moves made", moment)
    (ghost, real) = (tab.bounding_box(css(".ghosts .body")), tab.bounding_box(css(".real .body")))
    expect (ghost.width - at_rest.width).hypot(ghost.height - at_rest.height) < 0.1

    // A drop is longer toward its tip, so two that point different ways differ a little in center.
    across = ghost.x + ghost.width / 2.0 - real.x - real.width / 2.0
    down = ghost.y + ghost.height / 2.0 - real.y - real.height / 2.0
    expect across.hypot(down) < at_rest.width / 10.0
  }
}

test "a swap that was taken for a flip is named, and the ghosts flip" {
  tab = review_of(lighthouse, lighthouse_flipped_in_move_2)
  expect verdict_on(tab)
    == ["One slip would explain it", "Taking move 2 for a flip gives exactly your answer."]
  expect badges(tab) == ["", "flipped?", ""]
  expect fish_after(tab, 2) == ["fish on C3, pointing down", "fish on C4, pointing up"]
  expect captions(tab, ["1.5"]) == ["Move 2: the halves swap, but your picture may have flipped."]
}

test "a panel's move that was made on the whole sheet is named, and every ghost makes it" {
  tab = review_of(mountain, mountain_whole_sheet_in_move_1)
  expect verdict_on(tab)[1] == "Making move 1 on the whole sheet gives exactly your answer."
  expect badges(tab) == ["whole sheet?", ""]
  expect captions(tab, ["0.5"])
    == ["Move 1: one panel moves, but you may have moved the whole sheet."]
  expect pieces_in(tab, ".real .panel-resting") == ["bird on A5, pointing up"]
  expect pieces_in(tab, ".ghosts .panel-lifted").size == 3
}

test "every slip that fits is named in order, and the ghosts make the first" {
  tab = review_of(snail, snail_with_five_badges)
  expect verdict_on(tab)[1]
    == "Making move 1 or 2 or 3 the other way gives exactly your answer. "
      + "Exchanging moves 1 and 2, or 2 and 3, gives exactly your answer."
  expect badges(tab) == ["other way? order?", "other way? order?", "other way?"]
  expect chosen_badge(tab) == "Move 1: other way?"
  expect fish_after(tab, 1)[1] == "fish on A3, pointing right"
}

test "an exchange's badge replays both moves, and the ghosts make the later one first" {
  tab = review_of(snail, snail_with_five_badges)
  tab.click("Move 2: order?")
  expect tab.value("Moves made") == "1" and chosen_badge(tab) == "Move 2: order?"
  wait(10s)
  expect tab.value("Moves made") == "3"
  expect [1, 2, 3].map(made => fish_after(tab, made)[1])
    == ["fish on D2, pointing left", "fish on A2, pointing right", "fish on C1, pointing down"]
  expect captions(tab, ["0.5", "1.5", "2.5"]) == [
    "Move 1 of 3: Flip the sheet left to right",
    "Move 2: your picture may have made move 3 first.",
    "Move 3: your picture may have made move 2 only now.",
  ]
}

test "a press on a move replays it alone, and chooses its first badge" {
  tab = review_of(snail, snail_with_five_badges)
  tab.click("Move 2: order?")
  tab.click(css(".moves li:nth-child(2) .move"))
  wait(10s)
  expect tab.value("Moves made") == "2" and chosen_badge(tab) == "Move 2: other way?"
}

test "by step, an exchange is still replayed whole, and the full replay still waits after a move" {
  tab = review_of(snail, snail_with_five_badges)
  open_tab("/").click("By step")
  tab.click("Move 1: order?")
  wait(10s)
  expect tab.value("Moves made") == "2"
  tab.click("See the replay")
  wait(10s)
  expect tab.value("Moves made") == "1"
}

test "an exchange is named whichever twin goes where" {
  twins = each("fish A4 left, fish 2 C4 right", "fish C4 right, fish 2 A4 left")
  tab = review_of(whale, "{twins}, bee D1 left")
  expect verdict_on(tab)[1] == "Exchanging moves 1 and 2 gives exactly your answer."
  expect badges(tab) == ["order?", "", ""]
}

test "a right answer isn't told of an exchange that gives it too" {
  tab = review_of(whale, "fish A3 up, fish 2 D4 up, bee D1 left")
  expect verdict_on(tab)
    == ["Every piece in its place", "You followed the sheet through every move."]
  expect badges(tab) == ["", "", ""]
}
