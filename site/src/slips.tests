// Each sort of slip, from the review's sentence to what the ghosts do, with answers worked by hand.
import test_tabs { BrowserTab, css }
import ./playing { captions, pieces_in, review_of, verdict_on }

with test_tabs

const lighthouse = "lighthouse.fish-A2-right~bird-B4-up"
  + ".turn-whole-clockwise~swap-top_bottom~flip-whole-left_right"

const mountain =
  "mountain.fish-B2-right~bird-A5-up~leaf-D3-down" + ".turn-middle-clockwise~flip-left-top_bottom"

// Each move's badges.
fn badges(tab: BrowserTab) -> List<Text> {
  List.filled_by(tab.count(css(".moves li")), i => {
    tab.texts(css(".moves li:nth-child({i + 1}) .badge")).join(" ")
  })
}

// The real fish and then its ghost, once the slider says that this many moves have been made.
fn fish_after(tab: BrowserTab, made: Int) -> List<Text> {
  tab.type("Moves made", "{made}")
  [".real", ".ghosts"].map(layer => pieces_in(tab, layer)[0])
}

test "a swap that was taken for a flip is named, and the ghosts flip" {
  tab = review_of(lighthouse, [("fish", "B4", "up"), ("bird", "D3", "left")])
  expect verdict_on(tab)
    == ["One slip would explain it", "Taking move 2 for a flip gives exactly your answer."]
  expect badges(tab) == ["", "flipped?", ""]
  expect fish_after(tab, 2) == ["fish on C3, pointing down", "fish on C4, pointing up"]
  expect captions(tab, ["1.5"]) == ["Move 2: the halves swap, but your picture may have flipped."]
}

test "a panel's move that was made on the whole sheet is named, and every ghost makes it" {
  tab = review_of(mountain, [
    ("fish", "E2", "down"), ("bird", "B6", "right"), ("leaf", "D4", "left"),
  ])
  expect verdict_on(tab)[1] == "Making move 1 on the whole sheet gives exactly your answer."
  expect badges(tab) == ["whole sheet?", ""]
  expect captions(tab, ["0.5"])
    == ["Move 1: one panel moves, but you may have moved the whole sheet."]
  expect pieces_in(tab, ".real .panel-resting") == ["bird on A5, pointing up"]
  expect pieces_in(tab, ".ghosts .panel-lifted").size == 3
}
