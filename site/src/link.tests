import test_tabs { css, open_tab, wait }
import ./playing { copy_link, icon_turns, open_puzzle, review_of, verdict_on, watch_moves }
import ./samples { teapot }

with test_tabs

test "a link opens its puzzle, and the board agrees with the words beside it" {
  tab = open_puzzle(teapot)
  expect tab.texts(css(".desk h2")) == ["The Teapot"]
  expect tab.texts(css(".starts li"))
    == ["The fish starts on A2, pointing right.", "The bird starts on B4, pointing up."]
  expect icon_turns(tab, ".starts svg", ["fish", "bird"]) == ["rotate(90)", "rotate(0)"]
  expect tab.texts(css(".ruler span")) == ["A", "B", "C", "D", "1", "2", "3", "4"]
  expect tab.attribute(css(".piece:has(.glass-fish)"), "transform") == "translate(30 90) rotate(90)"
  expect tab.attribute(css(".piece:has(.glass-bird)"), "transform") == "translate(90 210) rotate(0)"
}

test "a copied link gives a friend the same puzzle" {
  tab = open_tab("/")
  tab.click("8. The Rooster")
  spelling = copy_link(tab)
  expect tab.is_visible("Copied. Whoever opens it gets this very puzzle.")
  friend = open_tab("/?sheet={spelling}", browser: "friend")
  expect friend.count(css(".starts li")) == 4
  expect friend.texts(css(".starts li")) == tab.texts(css(".starts li"))
}

type RefusingCopier {}

RefusingCopier is Copier {
  fn write(self, _text: Str) -> Copier.write { :refused }
}

test "a link that the browser won't copy is handed to the keyboard, and gone once the paper is on"
    with Copier = RefusingCopier {} {
  tab = open_puzzle(teapot)
  tab.press_in("Copy a link", "enter")
  expect tab.has_text(css("body"), "This browser wouldn’t copy it.")
  expect tab.count(css("input:focus, textarea:focus")) == 1
  expect tab.value(css(":focus")) == "https://page.test/?sheet={teapot}"
  tab.press("escape")
  watch_moves(tab)
  expect not tab.has_text(css("body"), "This browser wouldn’t copy it.")
}

test "nothing that's pressed while studying leaves a piece's name in sight under the paper"
    with Copier = RefusingCopier {} {
  tab = open_tab("/")
  tab.set_frame_rate(10)
  expect tab.screen().contains("fish")
  controls = tab.texts(css(".desk button")) + ["How to play"]
  tab.click(controls[each(0..controls.size)])
  tab.press("escape")
  if tab.is_visible("Back") { tab.click("Back") }
  tab.press("g")
  wait(2s)
  expect tab.count(css(".guide")) == 1 and not tab.screen().contains("fish")
}

test "a link that ended a sentence opens its puzzle, and is copied without the punctuation" {
  tab = open_puzzle(teapot + each(".", ")", ",", ").", "?!", ";", ":"))
  for _ in 0..2 {
    expect tab.texts(css(".desk hgroup > *")) == ["The Teapot", "A puzzle from a link."]
    expect tab.has_text(css(".desk"), "while it makes 2 moves.") and tab.count(css(".toast")) == 0
    expect tab.texts(css(".starts li"))
      == ["The fish starts on A2, pointing right.", "The bird starts on B4, pointing up."]
    tab.reload()
  }

  expect copy_link(tab) == teapot
}

const refusal = "That link is damaged, too long or not a fair puzzle, so here’s a fresh one."

test "a link that's damaged, too long or unfair is refused, and the page still plays" {
  tab = open_puzzle(
    each(
      "{teapot}~",
      "{teapot}.x",
      teapot.replace("clockwise", "clock."),
      teapot + "~turn-whole-clockwise".repeat(7),
      "teapot.fish-A2-up~fish-D2-up.turn-whole-clockwise",
      "whale.fish-A3-down~fish-A2-up.turn-whole-clockwise.",
    )
  )

  expect tab.is_visible(refusal) and tab.count(css(".toast")) == 1
  expect tab.texts(css(".desk hgroup > *")) == ["The Sailboat", "One piece and one flip."]
}

test "a link can have eight pieces and eight moves, but not a ninth piece" {
  pieces = "fish-A1-up~fish-B1-up~bird-C1-up~bird-D1-up~leaf-E1-up~leaf-F1-up~bee-A2-up~bee-B2-up"
  moves = "turn-whole-clockwise~".repeat(7) + "flip-whole-left_right"
  tab = open_puzzle("mountain.{pieces}.{moves}")
  expect tab.count(css(".starts li")) == 8 and tab.count(css(".toast")) == 0
  expect tab.has_text(css(".desk"), "while it makes 8 moves.")
  expect open_puzzle("mountain.{pieces}~bee-C2-up.{moves}").is_visible(refusal)
}

test "choosing another mosaic leaves the link behind" {
  tab = open_puzzle(teapot)
  tab.click("5. The Cat")
  expect tab.address() == "/"
}

test "a link in which a slip of the tips gives the solution still opens, and can be solved" {
  tab = review_of(
    "teapot.fish-A2-up~bird-B4-down.flip-whole-left_right~turn-whole-clockwise",
    "fish C4 right, bird A3 left",
  )

  expect verdict_on(tab)[0] == "Every piece in its place" and tab.count(css(".badge")) == 0
}
