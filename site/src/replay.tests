import test_tabs { BrowserTab, css, wait }
import ./playing {
  answer_cat_with_two_slips, answer_teapot, caption, captions, chosen_badge, open_puzzle, pieces_in,
  teapot,
}
import ./rules/pieces { carry_all }
import ./rules/spelling { read_puzzle }

with test_tabs

const design: List<Text> = ["fish on A2, pointing right", "bird on B4, pointing up"]
const flipped: List<Text> = ["fish on D2, pointing left", "bird on C4, pointing up"]
const solution: List<Text> = ["fish on C4, pointing up", "bird on A3, pointing right"]

fn after_answering(fish: (Str, Str), bird: (Str, Str)) -> BrowserTab {
  tab = open_puzzle(teapot)
  answer_teapot(tab, fish, bird)
  tab
}

test "the ghosts keep up with the pieces until the skipped move, and then stay behind" {
  tab = after_answering(("D2", "left"), ("C4", "up"))
  expect tab.texts(css(".moves li:last-child .badge")) == ["skipped?"]
  expect tab.count(css(".badge")) == 1

  tab.type("Moves made", "0")
  expect pieces_in(tab, ".real") == design and pieces_in(tab, ".ghosts") == design
  tab.type("Moves made", "1")
  expect pieces_in(tab, ".real") == flipped and pieces_in(tab, ".ghosts") == flipped
  expect caption(tab) == "Move 1 of 2: Flip the sheet left to right"
  tab.type("Moves made", "1.5")
  expect pieces_in(tab, ".real .panel-lifted") == flipped
  expect pieces_in(tab, ".ghosts .panel-resting") == flipped
  expect caption(tab) == "Move 2: the sheet moves, but your picture may have stayed put."
  tab.type("Moves made", "2")
  expect pieces_in(tab, ".real") == solution and pieces_in(tab, ".ghosts") == flipped
}

test "of several slips, the ghosts make the one whose move was chosen" {
  tab = after_answering(("B1", "down"), ("D2", "left"))
  expect tab.texts(css(".badge")) == ["other way?", "order?", "other way?"]
  tab.click(css(".moves li:first-child .move"))
  wait(10s)
  expect pieces_in(tab, ".ghosts") == ["fish on A3, pointing right", "bird on B1, pointing down"]
  tab.click(css(".moves li:last-child .move"))
  expect pieces_in(tab, ".ghosts") == flipped
  wait(10s)
  expect pieces_in(tab, ".ghosts") == ["fish on B1, pointing down", "bird on D2, pointing left"]
}

test "a badge chooses its slip and replays its move, by pointer or by keyboard" {
  tab = after_answering(("B1", "down"), ("D2", "left"))
  expect chosen_badge(tab) == "Move 1: other way?"
  match each("pointer", "enter", "space") {
    "pointer" => tab.click("Move 2: other way?")
    key => tab.press_in("Move 2: other way?", key)
  }

  expect chosen_badge(tab) == "Move 2: other way?" and tab.is_focused("Move 2: other way?")
  expect pieces_in(tab, ".real") == flipped and pieces_in(tab, ".ghosts") == flipped
  wait(10s)
  expect pieces_in(tab, ".real") == solution

  tab.click("Move 1: other way?")
  expect pieces_in(tab, ".real") == design
  wait(10s)
  expect pieces_in(tab, ".real") == flipped
  expect pieces_in(tab, ".ghosts") == ["fish on A3, pointing right", "bird on B1, pointing down"]
}

test "the whole replay, the slider and a move with no badge all keep the choice" {
  tab = answer_cat_with_two_slips()
  tab.click("Move 3: other way?")
  tab.click("See the replay")
  wait(10s)
  tab.type("Moves made", "1")
  tab.click(css(".moves li:nth-child(2) .move"))
  expect chosen_badge(tab) == "Move 3: other way?"
}

test "the move that was chosen in one review isn't still chosen in the next" {
  tab = after_answering(("B1", "down"), ("D2", "left"))
  tab.click(css(".moves li:last-child .move"))
  tab.click("Try another")
  tab.click("Copy a link")
  copied = tab.copied() else panic("no link was copied")
  (_, puzzle) = read_puzzle(copied.cut('=').1 else "") else panic("the link can't be read")

  // On any teapot, making either move the other way gives the same answer as exchanging them.
  slipped = [puzzle.moves[0].other_way(), puzzle.moves[1]]
  spots = carry_all(puzzle.design.pieces, slipped, 4).map(piece => piece.spot)
  answer_teapot(
    tab,
    (spots[0].cell.name(), spots[0].facing.name),
    (spots[1].cell.name(), spots[1].facing.name),
  )
  expect tab.texts(css(".badge")) == ["other way?", "order?", "other way?"]
  expect captions(tab, ["0.5"]) == ["Move 1: your picture may have gone the other way."]
}

test "the caption tells of the slip that the ghosts are making, and only at its move" {
  tab = answer_cat_with_two_slips()
  expect captions(tab, ["0", "0.5", "1.5", "2.5", "3"]) == [
    "This is how the mosaic began.",
    "Move 1: the sheet moves, but your picture may have stayed put.",
    "Move 2 of 3: Flip the left half top to bottom",
    "Move 3 of 3: Turn the sheet counterclockwise",
    "The solid pieces are real, and the dashed ones are your marks.",
  ]

  tab.click(css(".moves li:last-child .move"))
  expect captions(tab, ["0.5", "1.5", "2.5"]) == [
    "Move 1 of 3: Flip the sheet left to right",
    "Move 2 of 3: Flip the left half top to bottom",
    "Move 3: your picture may have gone the other way.",
  ]
}

test "an answer that no slip explains is traced back, and no move is blamed" {
  tab = after_answering(("A1", "up"), ("A3", "right"))
  expect tab.count(css(".badge")) == 0
  tab.type("Moves made", "0")
  expect pieces_in(tab, ".ghosts") == ["fish on D4, pointing right", "bird on B4, pointing up"]
  expect caption(tab) == "To land on your marks, they’d have had to start on the dashes."
}

test "a mirror image of the solution is traced back too" {
  tab = after_answering(("B4", "up"), ("D3", "left"))
  expect captions(tab, ["0"]) == ["To land on your marks, they’d have had to start on the dashes."]
  expect pieces_in(tab, ".ghosts") == ["fish on A3, pointing right", "bird on B1, pointing down"]
}

test "the replay plays through see-through paper, can be paused, and ends on the review" {
  tab = after_answering(("A1", "up"), ("A3", "right"))
  tab.click("See the replay")
  wait(4s)
  tab.click("Pause")
  wait(1m)
  expect pieces_in(tab, ".real") == flipped and tab.count(css(".tracing.shown")) > 0
  tab.click("Play")
  wait(3s)
  expect pieces_in(tab, ".real") == solution and tab.count(css(".tracing.shown")) == 0
  expect tab.is_visible("Not quite") and tab.is_visible("Play")
}

test "a right answer has no ghosts" {
  tab = after_answering(("C4", "up"), ("A3", "right"))
  tab.click("Play")
  expect pieces_in(tab, ".real") == design and pieces_in(tab, ".ghosts") == []
}

test "a smaller mosaic can be chosen in the middle of a replay" {
  tab = after_answering(("D2", "left"), ("C4", "up"))
  tab.click(css(".moves li:last-child .move"))
  wait(1s)
  tab.click("1. The Sailboat")
  wait(10s)
  expect tab.count(css(".piece")) == 1 and tab.is_visible("Glue on the paper")
}
