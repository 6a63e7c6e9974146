// The steps and questions that the page tests share. Their puzzles are in samples.tests.
import test_tabs { BrowserTab, css, open_tab, wait }
import ./rules/grid { Cell }
import ./rules/pieces { Piece }
import ./rules/slips { Slip }
import ./wording { badge_text }

pub fn open_puzzle(spelling: Str) -> BrowserTab { open_tab("/?sheet={spelling}") }

// Sits through the moves, until it's time to mark.
pub fn watch_moves(tab: BrowserTab) {
  tab.set_frame_rate(10)
  tab.click("Glue on the paper")
  wait(20s)
  expect tab.is_visible("Which way up now?")
}

// Marks are written as in "fish C4 up, fish 2 A1 left, bird A3 right", in the tray's order.
pub fn mark(tab: BrowserTab, marks: Str) {
  for one in marks.split_text(", ") {
    (rest, some(facing)) = one.cut_last(' ') else panic("a mark has no direction")
    (name, some(cell)) = rest.cut_last(' ') else panic("a mark has no cell")
    tab.click("Point the {name} {facing}")
    tab.click(cell)
  }
}

pub fn marks_for(pieces: [Piece]) -> Text {
  var marks = List<Text>()
  for i, piece in pieces {
    twin = if pieces[..i].any(other => other.kind == piece.kind) { " 2" } else { "" }
    marks.push("{piece.kind.name}{twin} {piece.spot.cell.name()} {piece.spot.facing.name}")
  }

  marks.join(", ")
}

pub fn peel(tab: BrowserTab) {
  tab.click("Peel off the paper")
  wait(3s)
  expect tab.is_visible(css(".verdict"))
}

// Plays from Study to the review.
pub fn give_answer(tab: BrowserTab, marks: Str) {
  watch_moves(tab)
  mark(tab, marks)
  peel(tab)
}

pub fn review_of(spelling: Str, marks: Str) -> BrowserTab {
  tab = open_puzzle(spelling)
  give_answer(tab, marks)
  tab
}

// Presses "Copy a link", and returns the puzzle that the link spells.
pub fn copy_link(tab: BrowserTab) -> Text {
  tab.click("Copy a link")
  (tab.copied() else "").strip_prefix("https://page.test/?sheet=") else panic("no link was copied")
}

pub fn tap_beside_question(tab: BrowserTab) {
  tab.point_at(css("dialog[open]"), -20.0, -20.0)
  tab.pointer_down()
  tab.pointer_up()
}

// What's drawn in one of the board's layers, as in "fish on A2, pointing up".
pub fn pieces_in(tab: BrowserTab, layer: Str) -> List<Text> {
  var found = List<Text>()
  for kind in ["fish", "bird", "leaf", "bee"] {
    target = css("{layer} .piece:has(.glass-{kind})")
    if tab.count(target) > 0 { found.push(tab.attribute(target, "aria-label") else "") }
  }

  found
}

// The board is 240 units across.
pub fn on_cell(cell: Cell, side: Int) -> Text {
  "translate({(2 * cell.column + 1) * 120 / side} {(2 * cell.row + 1) * 120 / side})"
}

// The layer draws just these pieces, each in its place.
pub fn expect_pieces(tab: BrowserTab, layer: Str, pieces: [Piece], side: Int) {
  expect tab.count(css("{layer} .piece")) == pieces.size
  for piece in pieces {
    place = "{on_cell(piece.spot.cell, side)} rotate({piece.spot.facing.degrees})"
    expect tab.count(css("{layer} .piece[transform='{place}'] .glass-{piece.kind.name}")) == 1
  }
}

// Sizes are rounded to a pixel when the page scrolls.
pub fn is_in_window(tab: BrowserTab, selector: Str, height: Int) -> Bool {
  box = tab.bounding_box(css(selector))
  box.y > -1.0 and box.y + box.height < F64(height) + 1.0
}

// How the small pictures of these kinds of piece are turned, in some part of the page.
pub fn icon_turns(tab: BrowserTab, part: Str, kinds: [Str]) -> List<Text> {
  kinds.map(kind => tab.attribute(css("{part} > g:has(.glass-{kind})"), "transform") else "")
}

pub fn verdict_on(tab: BrowserTab) -> List<Text> { tab.texts(css(".verdict h3, .verdict p")) }

pub fn caption(tab: BrowserTab) -> Text { tab.texts(css(".caption")).join("") }

pub fn captions(tab: BrowserTab, moments: [Str]) -> List<Text> {
  moments.map(moment => {
    tab.type("Moves made", moment)
    caption(tab)
  })
}

pub fn choose_badge(tab: BrowserTab, slip: Slip) {
  tab.click("Move {slip.at + 1}: {badge_text(slip.mistake)}")
}

// The badge that a screen reader is told is pressed. There has to be just one.
pub fn chosen_badge(tab: BrowserTab) -> Text? {
  expect tab.count(css(".badge[aria-pressed=false]")) == tab.count(css(".badge")) - 1
  tab.attribute(css(".badge[aria-pressed=true]"), "aria-label")
}
