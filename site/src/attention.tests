// Where the focus is when Study opens, and that the page scrolls to the sheet when it moves.
import test_tabs { BrowserTab, css, open_tab, role, wait }
import ./playing { give_answer, is_in_window, open_puzzle, peel, review_of, watch_moves }
import ./samples { teapot, teapot_solution, teapot_without_move_2 }

with test_tabs

// The words have to come just before the list, so that reading on gives the pieces.
fn is_on_words(tab: BrowserTab) -> Bool { tab.count(css("p:focus + .starts")) == 1 }

test "another go opens with the focus on Study's words, and the keyboard goes on from there" {
  tab = review_of(teapot, teapot_without_move_2)
  tab.resize(390, 664)
  tab.click("Try again from move 2")
  expect is_on_words(tab) and is_in_window(tab, "#board", 664)
  expect tab.texts(css(".starts li"))
    == ["The fish starts on D2, pointing left.", "The bird starts on C4, pointing up."]
  tab.press("tab")
  expect tab.is_focused("Glue on the paper")
  tab.press("enter")
  expect tab.is_visible("Pause")
}

// The screens that a player can come to Study from, and the buttons there that lead to it.
table Screen   | ways_to_study: List<Text> {
  workshop     | ["Use this design", "Back"]
  marking      | ["Look again"]
  wrong_answer | ["Try another", "Try again from move 2"]
  right_answer | ["Next mosaic", "Try another"]
}

fn open_at(screen: Screen) -> BrowserTab {
  tab = open_puzzle(teapot)
  match screen {
    :workshop => for target in ["Lay your own", css("#cell-B1")] { tab.click(target) }
    :marking => watch_moves(tab)
    :wrong_answer => give_answer(tab, teapot_without_move_2)
    :right_answer => give_answer(tab, teapot_solution)
  }

  tab
}

test "whichever button opens Study, the focus goes to its words, and Tab to the paper" {
  set_time_limit(2m)
  screen = Screen.all[each(0..Screen.all.size)]
  first = open_at(screen)
  labels = first.texts(css(".desk button:enabled:not(.tray *, .moves *)"))
  first.close()

  var ways = List<Text>()
  for label in labels {
    tab = open_at(screen)
    tab.press_in(label, "enter")
    if tab.is_visible("Glue on the paper") {
      ways.push(label)
      expect is_on_words(tab)
      tab.press("tab")
      expect tab.is_focused("Glue on the paper")
    }

    tab.close()
  }

  expect ways == screen.ways_to_study
}

test "after n in the review, the focus goes to the words unless what had it is still there" {
  (target, stays) = each(
    (css(".verdict"), false),
    ("Moves made", false),
    ("Copy a link", false),
    (role(:button, "How to play"), true),
    ("5. The Cat", true),
  )

  tab = open_at(:wrong_answer)
  tab.press_in(target, "n")
  expect tab.is_visible("Glue on the paper")
  expect if stays { tab.is_focused(target) } else { is_on_words(tab) }
}

test "a pressed mosaic keeps the focus, on any screen, and even if the page asks first" {
  screen = Screen.all[each(0..Screen.all.size)]
  tab = open_at(screen)
  tab.click("5. The Cat")
  if screen == :marking { tab.click("Leave") }
  expect tab.is_visible("Glue on the paper") and tab.is_focused("5. The Cat")
  tab.click("3. The Snail")
  expect tab.is_focused("3. The Snail")
}

test "opening the page takes no focus, with or without a link" {
  tab = open_tab(each("/", "/?sheet={teapot}", "/?sheet=damaged"))
  expect tab.is_visible("Glue on the paper") and tab.count(css(":focus")) == 0
}

test "in a window that's too short for both, Study shows the board and not the focused words" {
  set_time_limit(2m)
  screen = Screen.all[each(0..Screen.all.size)]
  tab = open_at(screen)
  tab.resize(667, 325)
  tab.click(screen.ways_to_study.last() else panic("each screen has a way"))
  expect is_on_words(tab) and is_in_window(tab, "#board", 325)
}

test "on a phone that's held sideways, the board stays in sight as the moves begin" {
  tab = open_puzzle(teapot)
  tab.resize(844, 390)
  tab.set_frame_rate(10)
  tab.click("Glue on the paper")
  wait(2s)
  expect tab.is_focused("Pause")
  expect is_in_window(tab, "#board", 390)
}

// Lets a move get under way, and looks for the board, its letters and the move's name.
fn shows_a_move(tab: BrowserTab, height: Int) -> Bool {
  wait(300ms)
  tab.count(css(".guide")) == 1
    and ["#board", ".along-top", ".caption"].all(part => is_in_window(tab, part, height))
}

// A laptop at 200% zoom, and a phone on its side and upright, each less the browser's bars.
test "whatever sets the sheet moving, the player can see it" {
  set_time_limit(2m)
  (width, height) = each((640, 360), (932, 320), (375, 553))
  tab = open_puzzle(teapot)
  tab.resize(width, height)
  tab.set_frame_rate(10)
  tab.click("By step")
  tab.click("Glue on the paper")
  wait(1200ms)
  expect shows_a_move(tab, height)

  tab.click("Pause")
  tab.click("Go on")
  expect shows_a_move(tab, height)
  tab.click("How to play")
  tab.click("Got it")
  expect shows_a_move(tab, height)
  wait(3s)
  tab.click("Next move")
  expect shows_a_move(tab, height)

  wait(3s)
  for cell in ["A1", "B1"] { tab.click(cell) }
  peel(tab)
  tab.press("k")
  expect shows_a_move(tab, height)
  for control in [css(".moves li:last-child .move"), "See the replay"] {
    tab.click(control)
    expect shows_a_move(tab, height)
  }
}
