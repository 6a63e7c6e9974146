import test_tabs { BrowserTab, css, open_tab }
import ./commands
import ./playing { mark, open_puzzle, peel, pieces_in, tap_beside_question, watch_moves }
import ./samples { teapot }

with test_tabs

// Laying a design, and playing it.

fn in_workshop(spelling: Str) -> BrowserTab {
  tab = open_puzzle(spelling)
  tab.click("Lay your own")
  tab
}

test "the workshop says how many pieces its tray has" {
  tab = in_workshop(teapot)
  expect tab.has_text(css(".desk"), "Set down up to six pieces, and tap one to turn it.")
  expect tab.count(css(".tray li")) == 6
}

test "a symmetric design is rejected, with its axis, until the symmetry is broken" {
  tab = in_workshop(teapot)
  expect tab.is_disabled("Use this design")
  mark(tab, "fish A2 right, fish 2 D2 left")
  expect tab.is_visible("Rejected. The pieces look the same when flipped left to right.")
  expect tab.attribute(css(".axis path:first-child"), "d") == "M0 -1.04 V1.04"
  expect tab.is_disabled("Use this design")

  tab.click("Point the fish 2 up")
  expect tab.is_visible("Accepted. Any flip or turn of this design would show.")
  expect tab.count(css(".axis")) == 0 and not tab.is_disabled("Use this design")
}

test "each symmetry of a pair of twins is named, and drawn where it lies" {
  // The first fish is on B1, pointing left. In a drawing, -1 -1 is the board's top left corner.
  ring = "M0 -0.2 A0.2 0.2 0 0 1 0 0.2 A0.2 0.2 0 0 1 0 -0.2"
  (twin, name, axis) = each(
    ("fish 2 C1 right", "flipped left to right", "M0 -1.04 V1.04"),
    ("fish 2 B4 left", "flipped top to bottom", "M-1.04 0 H1.04"),
    ("fish 2 A2 up", "flipped over the diagonal from the top left", "M-1.03 -1.03 L1.03 1.03"),
    ("fish 2 D3 down", "flipped over the diagonal from the bottom left", "M-1.03 1.03 L1.03 -1.03"),
    ("fish 2 C4 right", "given half a turn", ring),
  )

  tab = in_workshop(teapot)
  mark(tab, "fish B1 left")
  mark(tab, twin)
  expect tab.texts(css(".caption")) == ["Rejected. The pieces look the same when {name}."]
  expect tab.attribute(css(".axis path:first-child"), "d") == axis
  expect tab.attribute(css(".axis path:last-child"), "d") == axis
  expect tab.is_disabled("Use this design")
}

test "a design is judged on its own mosaic's sheet" {
  tab = in_workshop("mountain.fish-A1-up.swap-left_right")
  mark(tab, "fish A2 right, fish 2 D2 left")
  expect not tab.is_disabled("Use this design")
  tab.click("Pick up the fish 2")
  tab.click("F2")
  expect tab.is_visible("Rejected. The pieces look the same when flipped left to right.")
}

test "the player's design is the one that's played, with only the pieces that were set down" {
  tab = in_workshop(teapot)
  tab.click("Pick up the bee")
  mark(tab, "bee C1 left")
  tab.click("Use this design")
  expect tab.texts(css(".starts li")) == ["The bee starts on C1, pointing left."]
  expect tab.address() == "/"
  watch_moves(tab)
  expect tab.texts(css(".tray small")) == ["not placed"] and tab.count(css(".moves li")) == 2
}

test "going back brings back the puzzle, with none of the workshop's markers" {
  tab = in_workshop(teapot)
  tab.click("A1")
  tab.click("Back")
  expect pieces_in(tab, ".real") == ["fish on A2, pointing right", "bird on B4, pointing up"]
  watch_moves(tab)
  expect tab.texts(css(".tray small")) == ["not placed", "not placed"]
  tab.click("Look again")
  expect not tab.is_visible("Lay your own")
}

test "a design that a level's moves can't reach is explained, and can be mended" {
  tab = in_workshop("mountain.fish-A1-up.swap-left_right")
  tab.click("A1")
  tab.click("Use this design")
  expect tab.has_text(css(".toast"), "No moves were found that all matter to this design.")
  tab.click("C3")
  tab.click("Use this design")
  expect tab.count(css(".starts li")) == 2
}

// Keeping a design, and clearing it.

const fish_and_bee: List<Text> = ["fish on B1, pointing left", "bee on C3, pointing down"]

fn lay_your_own(tab: BrowserTab, mosaic: Str) {
  tab.click(mosaic)
  tab.click("Lay your own")
}

fn lay(tab: BrowserTab, one_mark: Str) {
  tab.click("Pick up the {one_mark.cut(' ').0}")
  mark(tab, one_mark)
}

fn with_fish_and_bee() -> BrowserTab {
  tab = open_tab("/")
  lay_your_own(tab, "2. The Teapot")
  lay(tab, "fish B1 left")
  lay(tab, "bee C3 down")
  tab
}

test "a design outlasts a reload, and is shared by the mosaics of its size" {
  tab = with_fish_and_bee()
  tab.click("Use this design")
  tab.reload()
  lay_your_own(tab, "6. The Whale")
  expect pieces_in(tab, ".marks") == fish_and_bee
  expect tab.texts(css(".tray small"))
    == ["on B1", "not placed", "not placed", "not placed", "not placed", "on C3"]
  expect tab.is_visible("Accepted. Any flip or turn of this design would show.")
  expect tab.is_enabled("Use this design")

  lay_your_own(tab, "7. The Mountain")
  expect pieces_in(tab, ".marks") == []
}

test "neither the other size's design, a round's markers, a deal nor a link changes it" {
  tab = with_fish_and_bee()
  lay_your_own(tab, "7. The Mountain")
  lay(tab, "leaf F6 up")
  tab.click("Back")
  tab.click("2. The Teapot")
  watch_moves(tab)
  expect tab.texts(css(".tray small")) == ["not placed", "not placed"]
  for cell in ["A1", "D4"] { tab.click(cell) }
  peel(tab)
  tab.click("Try another")
  tab.click("Lay your own")
  expect pieces_in(tab, ".marks") == fish_and_bee

  tab.visit("/?sheet={teapot}")
  tab.click("Lay your own")
  expect pieces_in(tab, ".marks") == fish_and_bee
  lay_your_own(tab, "8. The Rooster")
  expect pieces_in(tab, ".marks") == ["leaf on F6, pointing up"]
}

const question = "Clear the board?"

test "clearing the board asks first, and neither Escape nor a reload loses the design" {
  tab = with_fish_and_bee()
  tab.click("Clear the board")
  expect tab.is_visible(question) and tab.is_visible("This design will be lost.")
  expect tab.is_focused("Keep it")
  tab.press("?")
  expect not tab.is_visible("Got it")
  tab.press("escape")
  expect not tab.is_visible(question) and tab.is_focused("Clear the board")
  expect pieces_in(tab, ".marks") == fish_and_bee

  tab.click("Clear the board")
  tab.reload()
  tab.click("Lay your own")
  expect pieces_in(tab, ".marks") == fish_and_bee
}

test "clearing the board empties the kept design of that size alone" {
  tab = with_fish_and_bee()
  lay_your_own(tab, "7. The Mountain")
  expect tab.is_disabled("Clear the board")
  lay(tab, "leaf F6 up")
  lay_your_own(tab, "2. The Teapot")
  tab.click("Clear the board")
  tab.click("Clear")
  expect tab.texts(css(".tray small")) == List.filled(6, Text("not placed"))
  expect tab.is_disabled("Clear the board") and tab.is_focused("A1")

  tab.reload()
  tab.click("Lay your own")
  expect pieces_in(tab, ".marks") == []
  lay_your_own(tab, "7. The Mountain")
  expect pieces_in(tab, ".marks") == ["leaf on F6, pointing up"]
}

test "Backspace takes off one twin, and clearing the board points the whole tray up again" {
  tab = open_puzzle(teapot)
  tab.click("Lay your own")
  mark(tab, "fish B1 left, fish 2 C3 up")
  tab.press_in("C3, fish pointing up", "backspace")
  expect tab.count(css(".marks .piece")) == 1
  expect pieces_in(tab, ".marks") == ["fish on B1, pointing left"]

  for control in ["Point the leaf down", "Clear the board", "Clear"] { tab.click(control) }
  tab.reload()
  tab.click("Lay your own")
  expect tab.count(css(".tray [aria-pressed=true][aria-label$=' up']")) == 6
}

test "Keep it changes nothing, and a stray tap neither answers nor wakes the shortcuts" {
  tab = with_fish_and_bee()
  kept = tab.stored(:local, "design-4")
  tab.click("Clear the board")
  tap_beside_question(tab)
  for command in commands.all {
    tab.press(command.keys)
    expect tab.is_visible(question) and tab.count(css("dialog[open]")) == 1
  }

  tab.click("Keep it")
  expect tab.is_focused("Clear the board") and pieces_in(tab, ".marks") == fish_and_bee
  expect tab.stored(:local, "design-4") == kept
  tab.press("?")
  expect tab.is_visible("Got it")
}

test "if two tabs ask at once and one clears the board, the other still has a place for the focus" {
  (one, other) = (with_fish_and_bee(), open_tab("/"))
  other.click("Lay your own")
  for tab in [one, other] { tab.click("Clear the board") }
  other.click("Clear")
  one.click("Keep it")
  for tab in [one, other] {
    expect pieces_in(tab, ".marks") == [] and tab.is_focused("A1")
  }
}

test "a symmetric design is kept too, and is still rejected" {
  tab = open_tab("/")
  lay_your_own(tab, "2. The Teapot")
  mark(tab, "fish A2 right, fish 2 D2 left")
  tab.reload()
  tab.click("Lay your own")
  expect tab.is_visible("A2, fish pointing right") and tab.is_visible("D2, fish pointing left")
  expect tab.is_visible("Rejected. The pieces look the same when flipped left to right.")
  expect tab.is_disabled("Use this design") and tab.is_enabled("Clear the board")
}

// The fish and the bee, as this version of the page saves them.
const saved_design = `{"markers":[{"kind":"fish","cell":{"column":1,"row":0},"facing":"left"},`
  + `{"kind":"fish","facing":"up"},{"kind":"bird","facing":"up"},{"kind":"bird","facing":"up"},`
  + `{"kind":"leaf","facing":"up"},{"kind":"bee","cell":{"column":2,"row":2},"facing":"down"}]}`

test "a kept design that couldn't have been laid opens empty, and harms nothing else" {
  bee_cell = `"column":2,"row":2`
  damaged = each(
    "nonsense",
    "",
    `{"markers":[]}`,
    saved_design.replace(bee_cell, `"column":5,"row":5`),
    saved_design.replace(bee_cell, `"column":-1,"row":9223372036854775807`),
    saved_design.replace(bee_cell, `"column":1,"row":0`),
    saved_design.replace(`"bee"`, `"fish"`),
    saved_design.replace("]", `,{"kind":"fish","cell":{"column":3,"row":3}}]`),
    saved_design.replace("down", "sideways"),
  )

  record = `{"solved":["sailboat"],"starred":["sailboat"]}`
  tab = open_tab("/")
  tab.store(:local, "record", record)
  tab.store(:local, "design-4", damaged)
  tab.store(:local, "design-6", saved_design)
  tab.reload()
  tab.click("Lay your own")
  expect tab.count(css(".marks .piece")) == 0 and tab.count(css(".tray li")) == 6
  tab.click("A1")
  expect tab.stored(:local, "record") == record and tab.count(css(".star")) == 1
  lay_your_own(tab, "7. The Mountain")
  expect pieces_in(tab, ".marks") == fish_and_bee
}

// All that the workshop says of its pieces: where they are, how they point, and the ruling.
fn as_laid(tab: BrowserTab) -> List<Text> {
  var found = tab.texts(css(".tray small, .caption"))
  for row in 1..=6 {
    facing = css(".tray li:nth-child({row}) .segmented [aria-pressed=true]")
    found.push(tab.attribute(facing, "aria-label") else "")
  }

  found
}

type Change = place_twin | turn | move | take_off | aim | aim_in_tray
type Exit = back | reload | use_design | mosaic

test "whatever was changed last, and however the player left, the design is as it was" {
  set_time_limit(2m)
  tab = with_fish_and_bee()
  earlier = as_laid(tab)
  match Change.all[each(0..Change.all.size)] {
    :place_twin => for target in ["Pick up the bird 2", "D4"] { tab.click(target) }
    :turn => tab.click("B1, fish pointing left")
    :move => for target in ["Pick up the bee", "D4"] { tab.click(target) }
    :take_off => tab.press_in("B1, fish pointing left", "delete")
    :aim => tab.click("Point the bee right")
    :aim_in_tray => tab.click("Point the leaf down")
  }

  laid = as_laid(tab)
  match Exit.all[each(0..Exit.all.size)] {
    :back => tab.click("Back")
    :reload => tab.reload()
    :use_design => tab.click("Use this design")
    :mosaic => tab.click("5. The Cat")
  }

  tab.click("Lay your own")
  expect as_laid(tab) == laid and laid != earlier
}

test "a piece that's dragged across the board, or off it, stays that way" {
  tab = with_fish_and_bee()
  tab.drag("B1, fish pointing left", "D2")
  tab.reload()
  tab.click("Lay your own")
  tab.drag("C3, bee pointing down", css("h1"))
  tab.reload()
  tab.click("Lay your own")
  expect pieces_in(tab, ".marks") == ["fish on D2, pointing left"]
}

test "two tabs lay one design between them, and a third tab's round is left alone" {
  (one, other, player) = (open_tab("/"), open_tab("/"), open_puzzle(teapot))
  watch_moves(player)
  player.click("C4")
  for tab in [one, other] { tab.click("Lay your own") }
  lay(one, "fish B1 left")
  lay(other, "bee C3 down")
  expect pieces_in(one, ".marks") == fish_and_bee and pieces_in(other, ".marks") == fish_and_bee
  expect pieces_in(player, ".marks") == ["fish on C4, pointing up"]
}

test "if the browser won't save a design, the page says so once, and holds it meanwhile" {
  tab = open_tab("/")
  tab.set_storage_full(true)
  tab.click("Lay your own")
  lay(tab, "fish B1 left")
  expect tab.count(css(".toast")) == 1 and tab.has_text(css(".toast"), "wouldn’t save your design")
  tab.click("Back")
  tab.click("Lay your own")
  expect pieces_in(tab, ".marks") == ["fish on B1, pointing left"]

  tab.set_storage_full(false)
  lay(tab, "bee C3 down")
  expect tab.stored(:local, "design-4") == saved_design
  tab.click("Back")
  tab.click("Lay your own")
  expect pieces_in(tab, ".marks") == fish_and_bee
}
