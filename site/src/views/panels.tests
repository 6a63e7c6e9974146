// art/motion.tests checks each move's pose. These check that each layer is given the right move.
import test_tabs { BrowserTab, css, wait }
import ../playing { caption, open_puzzle, review_of }
import ../samples { teapot, teapot_with_three_badges }

with test_tabs

// Which way a layer's lifted panel is going, as in "rotateY" or "-rotate".
fn motion_of(tab: BrowserTab, layer: Str) -> Text {
  panel = css("{layer} > .panel-lifted")
  if tab.count(panel) == 0 { return "at rest" }
  style = tab.attribute(panel, "style") else ""
  motions = ["rotateX", "rotateY", "rotate"].filter_map(name => {
    degrees = numbers_after(style, name)[0]
    if degrees == 0.0 { none } else if degrees < 0.0 { some("-{name}") } else { some("{name}") }
  })

  if not motions.is_empty() { return motions.join(" and ") }
  slide = numbers_after(style, "translate")
  if slide[0] > 25.0 { "right" } else if slide[1] > 25.0 { "down" } else { "hovering" }
}

// The arguments of one function in a CSS transform.
fn numbers_after(style: Str, name: Str) -> List<F64> {
  rest = style.cut_text("{name}(").1 else panic("the transform has no such function")
  rest.cut(')').0.split(',').list().map(word => {
    word.replace("deg", "").replace("%", "").trim().to_float() else panic("that's no number")
  })
}

test "the paper that the player watches goes the way that each move's name says" {
  set_time_limit(2m)
  tab = open_puzzle(
    "teapot.fish-A2-right~bird-B4-up.flip-whole-left_right~turn-whole-clockwise~swap-left_right"
      + "~flip-whole-top_bottom~swap-top_bottom~turn-whole-counterclockwise"
  )

  tab.set_frame_rate(10)
  tab.click("Glue on the paper")

  // The paper takes a second to lay, and each move 2.8 s. Each look comes late in a move.
  wait(3.5s)
  for (caption, motion, shows_other_side) in [
    ("Move 1 of 6: Flip the sheet left to right", "rotateY", true),
    ("Move 2 of 6: Turn the sheet clockwise", "rotate", false),
    ("Move 3 of 6: Swap the left and right halves", "right", false),
    ("Move 4 of 6: Flip the sheet top to bottom", "rotateX", true),
    ("Move 5 of 6: Swap the top and bottom halves", "down", false),
    ("Move 6 of 6: Turn the sheet counterclockwise", "-rotate", false),
  ] {
    expect tab.texts(css(".caption")) == [caption]
    expect motion_of(tab, ".board") == motion
    expect tab.count(css(".other-side .paper")) == if shows_other_side { 16 } else { 0 }
    wait(2.8s)
  }
}

test "in the replay the stones and the glass travel together, and the ghosts go their own way" {
  set_time_limit(2m)
  tab = review_of(teapot, teapot_with_three_badges)
  for (slip_at, moment, real, imagined) in [
    (1, "0.8", "rotateY", "rotateX"),
    (1, "1.8", "rotate", "rotate"),
    (2, "0.8", "rotateY", "rotateY"),
    (2, "1.8", "rotate", "-rotate"),
  ] {
    tab.click(css(".moves li:nth-child({slip_at}) .move"))
    tab.type("Moves made", moment)
    expect [".board", ".real", ".ghosts"].map(layer => motion_of(tab, layer))
      == [real, real, imagined]
  }
}

fn center_of(tab: BrowserTab, target: Str) -> (F64, F64) {
  box = tab.bounding_box(target)
  (box.x + box.width / 2.0, box.y + box.height / 2.0)
}

test "in a real browser, each move carries a piece to the very place where it's next drawn" {
  set_time_limit(2m)
  moves = "flip-left-top_bottom~turn-bottom_left-clockwise~swap-left_right~flip-whole-left_right"
    + "~swap-top_bottom~turn-whole-counterclockwise"
  tab = review_of("mountain.leaf-A2-right.{moves}", "leaf A1 up")
  for made in 1..=6 {
    tab.type("Moves made", "{made - 1}.95")
    carried = center_of(tab, css(".real .body"))
    tab.type("Moves made", "{made}")
    landed = center_of(tab, css(".real .body"))
    expect (carried.0 - landed.0).hypot(carried.1 - landed.1) < 1.0
  }
}
