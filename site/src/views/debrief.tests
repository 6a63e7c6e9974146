// What the review says: its headline, its sentences, its badges and its word on each piece.
import test_tabs { BrowserTab, css }
import ../playing { icon_turns, pieces_in, review_of, verdict_on }
import ../samples {
  cat, cat_with_two_badges, lighthouse, lighthouse_flipped_in_move_2, lone_fish,
  lone_fish_with_four_badges_on_move_1, mountain, mountain_unturned_in_move_2,
  mountain_whole_sheet_in_move_1, snail, snail_with_five_badges, teapot, teapot_mirrored,
  teapot_solution, teapot_unturned_in_both_moves, teapot_unturned_in_move_1,
  teapot_with_three_badges, teapot_without_move_1, whale,
}

with test_tabs

// Each move's badges.
fn badges(tab: BrowserTab) -> List<Text> {
  List.filled_by(tab.count(css(".moves li")), i => {
    tab.texts(css(".moves li:nth-child({i + 1}) .badge")).join(" ")
  })
}

// A right answer.

test "the right answer is praised, shown on the bare mosaic, and leads on" {
  tab = review_of(teapot, teapot_solution)
  expect verdict_on(tab)
    == ["Every piece in its place", "You followed the sheet through every move."]
  expect pieces_in(tab, ".real") == ["fish on C4, pointing up", "bird on A3, pointing right"]

  // The tile from the top left corner is now at the bottom right, flipped and turned.
  expect tab.attribute(css(".tile:first-child"), "transform")
    == "translate(210 210) rotate(90) scale(-1 1)"
  tab.click("Next mosaic")
  expect tab.texts(css(".desk h2")) == ["The Snail"] and tab.is_visible("Glue on the paper")
}

test "the last mosaic has no next one to lead on to" {
  tab = review_of("rooster.fish-A1-up.flip-whole-top_bottom", "fish A6 down")
  expect verdict_on(tab)[0] == "Every piece in its place"
  expect tab.is_visible("Try another") and not tab.is_visible("Next mosaic")
}

test "twins can be marked in either order" {
  tab = review_of("whale.fish-A1-up~fish-B1-left.swap-top_bottom", "fish B3 left, fish 2 A3 up")
  expect verdict_on(tab)[0] == "Every piece in its place"
}

test "a right answer isn't told of an exchange that gives it too" {
  tab = review_of(whale, "fish A3 up, fish 2 D4 up, bee D1 left")
  expect verdict_on(tab)
    == ["Every piece in its place", "You followed the sheet through every move."]
  expect badges(tab) == ["", "", ""]
}

// A wrong answer that a slip explains.

test "a skipped move is named when leaving it out gives the whole answer" {
  tab = review_of(teapot, teapot_without_move_1)
  expect verdict_on(tab)
    == ["One slip would explain it", "Leaving out move 1 gives exactly your answer."]
  expect tab.texts(css(".findings div > *"))
    == ["fish on C4, pointing up", "You marked C1.", "bird on A3, pointing right", "You marked A2."]
  expect icon_turns(tab, ".findings svg", ["fish", "bird"]) == ["rotate(0)", "rotate(90)"]
  expect not tab.is_visible("Next mosaic")
}

test "tips that weren't turned are named" {
  tab = review_of(teapot, teapot_unturned_in_move_1)
  expect verdict_on(tab)[1] == "Not turning the tips in move 1 gives exactly your answer."
  expect badges(tab) == ["tips?", ""]
}

test "tips that weren't turned on one panel are named" {
  tab = review_of(mountain, mountain_unturned_in_move_2)
  expect verdict_on(tab)[1] == "Not turning the tips in move 2 gives exactly your answer."
}

test "a swap that was taken for a flip is named" {
  tab = review_of(lighthouse, lighthouse_flipped_in_move_2)
  expect verdict_on(tab)
    == ["One slip would explain it", "Taking move 2 for a flip gives exactly your answer."]
  expect badges(tab) == ["", "flipped?", ""]
}

test "a panel's move that was made on the whole sheet is named" {
  tab = review_of(mountain, mountain_whole_sheet_in_move_1)
  expect verdict_on(tab)[1] == "Making move 1 on the whole sheet gives exactly your answer."
  expect badges(tab) == ["whole sheet?", ""]
}

test "an exchange is named whichever twin goes where" {
  twins = each("fish A4 left, fish 2 C4 right", "fish C4 right, fish 2 A4 left")
  tab = review_of(whale, "{twins}, bee D1 left")
  expect verdict_on(tab)[1] == "Exchanging moves 1 and 2 gives exactly your answer."
  expect badges(tab) == ["order?", "", ""]
}

test "three slips that give the same answer are all named" {
  tab = review_of(teapot, teapot_with_three_badges)
  expect verdict_on(tab)[1]
    == "Making move 1 or 2 the other way gives exactly your answer. "
      + "Exchanging moves 1 and 2 gives exactly your answer."
}

test "a skipped move and a move made the other way are each named as what they are" {
  tab = review_of(cat, cat_with_two_badges)
  expect verdict_on(tab)[1]
    == "Leaving out move 1 gives exactly your answer. "
      + "Making move 3 the other way gives exactly your answer."
  expect tab.texts(css(".moves li")) == [
    "Flip the sheet left to right skipped?",
    "Flip the left half top to bottom",
    "Turn the sheet counterclockwise other way?",
  ]
}

test "every slip that fits is named, sort by sort, with its moves in rising order" {
  tab = review_of(snail, snail_with_five_badges)
  expect verdict_on(tab)[1]
    == "Making move 1 or 2 or 3 the other way gives exactly your answer. "
      + "Exchanging moves 1 and 2, or 2 and 3, gives exactly your answer."
  expect badges(tab) == ["other way? order?", "other way? order?", "other way?"]
}

test "four badges on one move come in order, and fit a small phone" {
  set_time_limit(2m)
  tab = review_of(lone_fish, lone_fish_with_four_badges_on_move_1)
  tab.resize(320, 640)
  expect badges(tab) == ["skipped? other way? tips? order?", "tips?"]
  expect not tab.overflows_horizontally(css("html"))
    and not tab.overflows_horizontally(css(".moves"))
  expect tab.bounding_box(css(".moves li:first-child .move")).width > 200.0
}

// A wrong answer that no slip explains.

test "no move is named when one direction differs from what skipping it gives" {
  tab = review_of(teapot, "fish C1 down, bird A2 left")
  expect verdict_on(tab) == ["Not quite", "No single slip gives your whole answer."]
}

test "an answer that takes two slips is blamed on neither" {
  tab = review_of(teapot, teapot_unturned_in_both_moves)
  expect verdict_on(tab) == ["Not quite", "No single slip gives your whole answer."]
  expect badges(tab) == ["", ""]
}

test "a mirror image of the solution is called one" {
  tab = review_of(teapot, teapot_mirrored)
  expect verdict_on(tab)[1].starts_with("You marked the real pattern, flipped left to right.")
}

test "each flip and turn of the solution is called by its own name" {
  set_time_limit(2m)

  // The fish lands on C2, pointing right, and the bird on D4, pointing up.
  for (marks, name) in [
    ("fish B2 left, bird A4 up", "flipped left to right"),
    ("fish C3 right, bird D1 down", "flipped top to bottom"),
    ("fish B3 down, bird D4 left", "flipped over the diagonal from the top left"),
    ("fish C2 up, bird A1 right", "flipped over the diagonal from the bottom left"),
    ("fish B3 left, bird A1 down", "given half a turn"),
    ("fish C3 down, bird A4 right", "turned clockwise"),
    ("fish B2 up, bird D1 left", "turned counterclockwise"),
  ] {
    tab = review_of("teapot.fish-A2-right~bird-B4-up.swap-left_right", marks)
    expect verdict_on(tab) == [
      "Right pattern, wrong way up",
      "You marked the real pattern, {name}. " + "No single slip gives your whole answer.",
    ]

    tab.close()
  }
}

// What's said of each piece.

test "a piece in the right cell still has to point the right way" {
  tab = review_of(teapot, teapot_unturned_in_move_1)
  expect tab.texts(css(".findings small"))
    == ["Right cell, but you pointed it down.", "Just as you marked it."]
  expect tab.count(css(".findings li:first-child .danger, .findings li:last-child .success")) == 2
}

test "when both twins are missed, neither mark is taken for one of them alone" {
  tab = review_of("whale.fish-A1-up~fish-B1-left.swap-top_bottom", "fish C2 up, fish 2 D4 up")
  expect tab.texts(css(".findings small")) == ["You marked C2 and D4.", "You marked C2 and D4."]
}
