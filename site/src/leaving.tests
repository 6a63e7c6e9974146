import test_tabs { BrowserTab, css, open_tab, wait }
import ./commands
import ./playing { mark, open_puzzle, peel, pieces_in, tap_beside_question, watch_moves }
import ./samples { teapot, teapot_solution }

with test_tabs

const question = "Leave this round?"

test "Escape keeps the round and its marks, and once it's over a mosaic deals at once" {
  tab = open_puzzle(teapot)
  watch_moves(tab)
  mark(tab, "fish C4 up")
  tab.click("3. The Snail")
  expect tab.is_visible(question) and tab.is_focused("Keep playing")
  tab.press("escape")
  expect not tab.is_visible(question) and pieces_in(tab, ".marks") == ["fish on C4, pointing up"]

  mark(tab, "bird A3 right")
  peel(tab)
  expect tab.is_visible("Every piece in its place")
  tab.click("3. The Snail")
  expect not tab.is_visible(question) and tab.texts(css(".desk h2")) == ["The Snail"]
}

test "a move waits for the answer, and leaving a second look deals a fresh round" {
  tab = open_puzzle(teapot)
  tab.set_frame_rate(10)
  tab.click("Glue on the paper")
  wait(2500ms)
  tab.click("2. The Teapot")
  wait(20s)
  expect tab.has_text(css(".caption"), "Move 1 of 2") and tab.count(css(".guide")) == 1
  tab.click("Keep playing")
  wait(2s)
  expect tab.has_text(css(".caption"), "Move 2 of 2")

  wait(5s)
  tab.click("Look again")
  tab.click("3. The Snail")
  tab.click("Leave")
  expect tab.texts(css(".desk h2")) == ["The Snail"] and tab.address() == "/"
  watch_moves(tab)
  expect tab.is_visible("A first look earns a star.")
}

// The points of one round, in the order that they're reached.
table Point     | asks: Bool {
  studying      | false
  in_workshop   | false
  gluing        | true
  watching      | true
  paused        | true
  marking       | true
  second_look   | true
  gluing_again  | true
  marking_again | true
  peeling       | false
  reviewing     | false
}

fn play_until(goal: Point) -> BrowserTab {
  tab = open_puzzle(teapot)
  tab.set_frame_rate(10)
  for point in Point.all[..Int(goal) + 1] {
    match point {
      :studying => {}
      :in_workshop => tab.click("Lay your own")
      :gluing => {
        tab.click("Back")
        tab.click("Glue on the paper")
        wait(500ms)
      }
      :watching => wait(2s)
      :paused => tab.click("Pause")
      :marking => {
        tab.click("Go on")
        wait(10s)
        mark(tab, teapot_solution)
      }
      :second_look => tab.click("Look again")
      :gluing_again => tab.click("Glue on the paper")
      :marking_again => wait(10s)
      :peeling => tab.click("Peel off the paper")
      :reviewing => wait(3s)
    }
  }

  tab
}

test "a mosaic asks just while a round is under way, even its own, and Leave deals it" {
  set_time_limit(2m)
  point = Point.all[each(0..Point.all.size)]
  (button, title) = each(("2. The Teapot", "The Teapot"), ("7. The Mountain", "The Mountain"))
  tab = play_until(point)
  tab.click(button)
  expect tab.is_visible(question) == point.asks
  if point.asks { tab.click("Leave") }

  expect tab.texts(css(".desk h2")) == [title] and not tab.is_visible("A puzzle from a link.")
  watch_moves(tab)
  expect pieces_in(tab, ".marks") == []
}

// What the round shows, and how far the paper and the move have got.
fn progress(tab: BrowserTab) -> List<Text> {
  var found = tab.texts(css(".studio")) + pieces_in(tab, ".marks")
  for part in [".flap", ".panel-lifted"] {
    if tab.count(css(part)) == 1 { found.push(tab.attribute(css(part), "style") else "") }
  }

  found
}

test "while it asks, neither time nor a shortcut changes the round, which then goes on" {
  set_time_limit(2m)
  asking = Point.all.filter(point => point.asks)
  point = asking[each(0..asking.size)]
  tab = play_until(point)
  before = progress(tab)
  tab.click("3. The Snail")
  for command in commands.all {
    tab.press(command.keys)
    wait(1s)
    expect progress(tab) == before and tab.count(css("dialog[open]")) == 1
  }

  tab.click("Keep playing")
  expect progress(tab) == before
  wait(10s)
  expect tab.is_visible("Go on") == (point == :paused)
  expect tab.is_visible("Which way up now?") == (point is not :paused | :second_look)
}

test "a stray tap beside the question neither answers it nor wakes the shortcuts" {
  tab = play_until(:marking)
  tab.click("3. The Snail")
  tap_beside_question(tab)
  tab.press("p")
  tab.click("Keep playing")
  expect tab.is_enabled("Peel off the paper")
}

test "a reload drops the round without asking" {
  tab = play_until(:marking)
  tab.reload()
  expect tab.is_visible("Glue on the paper") and not tab.is_visible(question)
}

test "choosing another mosaic stops the moves, whenever it's done" {
  for delay in [300ms, 2s] {
    tab = open_tab("/")
    tab.click("8. The Rooster")
    tab.click("Glue on the paper")
    wait(delay)
    tab.click("1. The Sailboat")
    tab.click("Leave")
    wait(10s)
    expect tab.count(css(".piece")) == 1 and tab.count(css(".paper, .guide")) == 0
  }
}
