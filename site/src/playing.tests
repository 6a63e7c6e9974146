// What the page tests share.
import test_tabs { BrowserTab, css, open_tab, wait }

// The fish goes from A2 by D2 to C4, where it points up. The bird goes from B4 by C4 to A3, where
// it points right.
pub const teapot = "teapot.fish-A2-right~bird-B4-up.flip-whole-left_right~turn-whole-clockwise"

// Two slips of different kinds give one answer here, which `answer_cat_with_two_slips` marks.
const cat = "cat.fish-D3-up~bird-B1-right~leaf-D2-right"
  + ".flip-whole-left_right~flip-left-top_bottom~turn-whole-counterclockwise"

pub fn open_puzzle(spelling: Str) -> BrowserTab { open_tab("/?sheet={spelling}") }

// Sits through the moves, until it's time to mark.
pub fn watch_moves(tab: BrowserTab) {
  tab.set_frame_rate(10)
  tab.click("Glue on the paper")
  wait(20s)
  expect tab.is_visible("Which way up now?")
}

// Marks a piece in the cell, and pointing the way, that the pair gives.
pub fn mark(tab: BrowserTab, name: Str, spot: (Str, Str)) {
  tab.click("Point the {name} {spot.1}")
  tab.click(spot.0)
}

// What's drawn in one of the board's layers, as in "fish on A2, pointing up".
pub fn pieces_in(tab: BrowserTab, layer: Str) -> List<Text> {
  var found = List<Text>()
  for kind in ["fish", "bird", "leaf", "bee"] {
    target = css("{layer} .piece:has(.glass-{kind})")
    if tab.count(target) > 0 { found.push(tab.attribute(target, "aria-label") else "") }
  }

  found
}

// Watches the teapot's moves, marks its fish and its bird, and peels off the paper.
pub fn answer_teapot(tab: BrowserTab, fish: (Str, Str), bird: (Str, Str)) {
  watch_moves(tab)
  mark(tab, "fish", fish)
  mark(tab, "bird", bird)
  peel(tab)
}

// Plays a linked puzzle up to its review. Each mark is a name, a cell and a direction, and they
// come in the tray's order.
pub fn review_of(spelling: Str, marks: [(Str, Str, Str)]) -> BrowserTab {
  tab = open_puzzle(spelling)
  watch_moves(tab)
  for (name, cell, facing) in marks { mark(tab, name, (cell, facing)) }
  peel(tab)
  tab
}

// The answer fits leaving out move 1, or making move 3 the other way.
pub fn answer_cat_with_two_slips() -> BrowserTab {
  review_of(cat, [("fish", "C1", "left"), ("bird", "D3", "up"), ("leaf", "B1", "up")])
}

pub fn peel(tab: BrowserTab) {
  tab.click("Peel off the paper")
  wait(3s)
  expect tab.is_visible(css(".verdict"))
}

// Sizes are rounded to a pixel when the page scrolls.
pub fn is_in_window(tab: BrowserTab, selector: Str, height: Int) -> Bool {
  box = tab.bounding_box(css(selector))
  box.y > -1.0 and box.y + box.height < F64(height) + 1.0
}

// How the small pictures of these kinds of piece are turned, in some part of the page.
pub fn icon_turns(tab: BrowserTab, part: Str, kinds: [Str]) -> List<Text> {
  kinds.map(kind => tab.attribute(css("{part} > g:has(.glass-{kind})"), "transform") else "")
}

pub fn verdict_on(tab: BrowserTab) -> List<Text> { tab.texts(css(".verdict h3, .verdict p")) }

pub fn caption(tab: BrowserTab) -> Text { tab.texts(css(".caption")).join("") }

pub fn captions(tab: BrowserTab, moments: [Str]) -> List<Text> {
  moments.map(moment => {
    tab.type("Moves made", moment)
    caption(tab)
  })
}

// The badge that a screen reader is told is pressed. There has to be just one.
pub fn chosen_badge(tab: BrowserTab) -> Text? {
  expect tab.count(css(".badge[aria-pressed=false]")) == tab.count(css(".badge")) - 1
  tab.attribute(css(".badge[aria-pressed=true]"), "aria-label")
}
