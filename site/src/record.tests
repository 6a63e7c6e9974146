import test_tabs { BrowserTab, css, open_tab, wait }
import ./playing { mark, open_puzzle, peel, review_of, verdict_on, watch_moves }
import ./samples { teapot, teapot_solution }

with test_tabs

fn standings(tab: BrowserTab) -> List<Text> {
  ["1. The Sailboat", "2. The Teapot"].map(name => tab.attribute(name, "aria-description") else "")
}

// Plays the sailboat as a person would, from nothing but what the page says.
fn follow_the_fish(tab: BrowserTab) -> (Text, Text) {
  [_, _, _, _, cell, _, facing] = tab.texts(css(".starts li"))[0].words().list()
    else panic("the page words the start differently")
  (column, row, pointing) = (Int(cell[0] - 'A'), Int(cell[1] - '1'), facing.replace(".", ""))
  watch_moves(tab)
  if tab.is_visible("Flip the sheet left to right") {
    ("{"DCBA"[column..column + 1]}{row + 1}", exchange(pointing, "left", "right"))
  } else {
    ("{"ABCD"[column..column + 1]}{4 - row}", exchange(pointing, "up", "down"))
  }
}

fn exchange(word: Str, one: Str, other: Str) -> Text {
  if word == one { other } else if word == other { one } else { word }
}

fn mark_the_sailboat(tab: BrowserTab, looks_again: Bool) {
  (cell, facing) = follow_the_fish(tab)
  if looks_again {
    tab.click("Look again")
    watch_moves(tab)
  }

  mark(tab, "fish {cell} {facing}")
}

test "a first look earns a star, which is kept, and the page reopens on the next mosaic" {
  tab = open_tab("/")
  mark_the_sailboat(tab, false)
  peel(tab)
  expect tab.is_visible("That earns a star.")
  tab.reload()
  expect standings(tab) == ["solved at first look", "not solved yet"]
  expect tab.count(css(".star")) == 1 and tab.count(css(".wrapping")) == 7
  expect tab.texts(css(".desk h2")) == ["The Teapot"]
}

test "a second look earns no star, and doesn't take one away" {
  tab = open_tab("/")
  for (looks_again, standing) in [
    (true, "solved"),
    (false, "solved at first look"),
    (true, "solved at first look"),
  ] {
    mark_the_sailboat(tab, looks_again)
    peel(tab)
    expect standings(tab)[0] == standing
    expect tab.count(css(".star")) == if standing == "solved" { 0 } else { 1 }
    expect tab.is_visible("That earns a star.") == not looks_again
    expect (verdict_on(tab).last() == "Do it at first look for a star.") == looks_again
    tab.click("Try another")
  }
}

test "another go doesn't count, even when it's the whole of a dealt puzzle" {
  tab = open_tab("/")
  mark_the_sailboat(tab, false)
  tab.click(css(".cell.draggable"))
  peel(tab)
  tab.click("Try again from move 1")
  mark_the_sailboat(tab, false)
  expect not tab.is_visible("A first look earns a star.")
  peel(tab)
  expect tab.is_visible("Every piece in its place") and not tab.is_visible("That earns a star.")
  expect standings(tab)[0] == "not solved yet" and tab.stored(:local, "record") is none
}

fn a_second_into_peeling_a_win() -> BrowserTab {
  tab = open_tab("/")
  mark_the_sailboat(tab, false)
  tab.click("Peel off the paper")
  wait(1s)
  expect tab.is_visible("Off comes the paper…")
  tab
}

test "the row of mosaics shows a win once the paper is off, or the player has left the round" {
  tab = a_second_into_peeling_a_win()
  expect tab.count(css(".wrapping")) == 8 and tab.count(css(".star")) == 0
  expect standings(tab)[0] == "not solved yet"

  match each("stays", "reloads", "leaves") {
    "stays" => wait(1s)
    "reloads" => tab.reload()
    else => tab.click("2. The Teapot")
  }

  expect tab.count(css(".wrapping")) == 7 and tab.count(css(".star")) == 1
  expect standings(tab) == ["solved at first look", "not solved yet"]
}

// How each small picture is described, and how many stars and wrappings there are.
fn row_of_mosaics(tab: BrowserTab) -> List<Text> {
  var found = [".star", ".wrapping"].map(part => "{tab.count(css(part))} of {part}")
  for number in 1..=8 {
    for name in ["aria-description", "data-tip"] {
      found.push(tab.attribute(css(".gallery > :nth-child({number})"), name) else "")
    }
  }

  found
}

// The page's words, and how many elements it has around the board.
fn surroundings(tab: BrowserTab) -> (List<Text>, Int) {
  (tab.texts(css(".page")), tab.count(css(".page *")) - tab.count(css("#board *")))
}

test "until the paper is off, nothing around the board tells a right answer from a wrong one" {
  set_time_limit(2m)
  earlier = each(
    `{}`,
    `{"solved":["sailboat"]}`,
    `{"solved":["sailboat","cat"],"starred":["sailboat","cat"]}`,
    `{"solved":["teapot","snail","lighthouse","cat","whale","mountain","rooster"]}`,
  )

  looks_again = each(false, true)
  (right, wrong) = (open_tab("/"), open_tab("/", browser: "other"))
  for tab in [right, wrong] {
    tab.store(:local, "record", earlier)
    mark_the_sailboat(tab, looks_again)
  }

  wrong.click(css(".cell.draggable"))
  row = row_of_mosaics(right)
  for tab in [right, wrong] { tab.click("Peel off the paper") }
  for _ in 0..18 {
    expect right.is_visible("Off comes the paper…") and surroundings(right) == surroundings(wrong)
    expect row_of_mosaics(right) == row and row_of_mosaics(wrong) == row
    wait(100ms)
  }

  wait(300ms)
  expect right.is_visible("Every piece in its place") and standings(right)[0] != "not solved yet"
  expect wrong.count(css(".verdict:not(.solved)")) == 1 and row_of_mosaics(wrong) == row
}

test "an answer counts even if the player leaves while the paper is coming off" {
  tab = open_tab("/")
  mark_the_sailboat(tab, false)
  tab.click("Peel off the paper")
  tab.click("2. The Teapot")
  expect standings(tab) == ["solved at first look", "not solved yet"]
}

test "an answer counts even if the page is reloaded while the paper is coming off" {
  tab = open_tab("/")
  mark_the_sailboat(tab, false)
  tab.click("Peel off the paper")
  wait(1s)
  tab.reload()
  expect standings(tab) == ["solved at first look", "not solved yet"]
}

test "a wrong answer earns nothing" {
  tab = open_tab("/")
  (cell, facing) = follow_the_fish(tab)
  wrong_way = if facing == "up" { "down" } else { "up" }
  mark(tab, "fish {cell} {wrong_way}")
  peel(tab)
  expect standings(tab)[0] == "not solved yet"
}

test "a linked puzzle earns nothing, since its answer may be known" {
  tab = review_of(teapot, teapot_solution)
  expect tab.is_visible("Every piece in its place") and standings(tab)[1] == "not solved yet"
}

// The same sailboat, with a fish that the player has laid.
fn with_own_design() -> BrowserTab {
  tab = open_tab("/")
  tab.click("Lay your own")
  tab.click("B1")
  tab.click("Use this design")
  tab
}

test "a puzzle of the player's own earns nothing, but the next one that's dealt does" {
  tab = with_own_design()
  mark_the_sailboat(tab, false)
  expect not tab.is_visible("A first look earns a star.")
  peel(tab)
  expect tab.texts(css(".verdict > *"))
    == ["Every piece in its place", "You followed the sheet through every move."]
  expect standings(tab)[0] == "not solved yet" and tab.stored(:local, "record") is none

  tab.click("Try another")
  mark_the_sailboat(tab, false)
  expect tab.is_visible("A first look earns a star.")
  peel(tab)
  expect standings(tab)[0] == "solved at first look"
}

test "a kept design earns nothing when it's played on a later visit" {
  tab = with_own_design()
  tab.reload()
  tab.click("Lay your own")
  tab.click("Use this design")
  mark_the_sailboat(tab, false)
  peel(tab)
  expect tab.is_visible("Every piece in its place") and tab.stored(:local, "record") is none
}

test "saving a win or a pace leaves the kept design alone" {
  tab = with_own_design()
  for control in ["1. The Sailboat", "Quick"] { tab.click(control) }
  mark_the_sailboat(tab, false)
  peel(tab)
  tab.reload()
  tab.click("Lay your own")
  expect standings(tab)[0] == "solved at first look" and tab.is_visible("B1, fish pointing up")
}

test "leaving for a dealt puzzle while the paper is coming off doesn't make the last one count" {
  for tab in [with_own_design(), open_puzzle("sailboat.fish-B1-up.flip-whole-left_right")] {
    mark_the_sailboat(tab, false)
    tab.click("Peel off the paper")
    tab.click("2. The Teapot")
    expect standings(tab) == ["not solved yet", "not solved yet"]
  }
}

test "going to the workshop and back doesn't change whether a puzzle counts" {
  for (tab, standing) in [
    (with_own_design(), "not solved yet"),
    (open_tab("/"), "solved at first look"),
  ] {
    tab.click("Lay your own")
    tab.click("Back")
    mark_the_sailboat(tab, false)
    peel(tab)
    expect standings(tab)[0] == standing
  }
}

test "right marks earn nothing until the paper is peeled" {
  tab = open_tab("/")
  mark_the_sailboat(tab, false)
  tab.click("2. The Teapot")
  tab.click("Leave")
  expect standings(tab) == ["not solved yet", "not solved yet"]
}

test "a mosaic that's dealt by leaving a linked round's second look can earn a star" {
  tab = open_puzzle(teapot)
  watch_moves(tab)
  tab.click("Look again")
  tab.click("1. The Sailboat")
  tab.click("Leave")
  mark_the_sailboat(tab, false)
  peel(tab)
  expect standings(tab) == ["solved at first look", "not solved yet"]
}

test "one tab's win is added to another's, and the last mosaic completes the row" {
  tab = open_tab("/")
  mark_the_sailboat(tab, false)
  tab.store(
    :local,
    "record",
    `{"solved":["teapot","snail","lighthouse","cat","whale","mountain","rooster"]}`,
  )
  peel(tab)
  expect tab.is_visible("That earns a star. All eight mosaics are unwrapped!")
  tab.reload()
  expect tab.texts(css(".desk h2")) == ["The Rooster"]
}

test "setting the pace leaves the record alone, and both outlast a reload" {
  tab = open_tab("/")
  mark_the_sailboat(tab, false)
  peel(tab)
  for control in ["Try another", "By step", "Slow", "Steady", "Quick"] { tab.click(control) }
  tab.reload()
  expect standings(tab) == ["solved at first look", "not solved yet"]
  expect tab.texts(css(".desk h2")) == ["The Teapot"]
  expect tab.texts(css(".pace [aria-pressed=true]")) == ["Quick"]
}

test "a record and a pace that can't be read are as if nothing had been saved" {
  tab = open_tab("/")
  for key in ["record", "pace"] { tab.store(:local, key, "nonsense") }
  tab.reload()
  expect tab.texts(css(".desk h2")) == ["The Sailboat"] and standings(tab)[0] == "not solved yet"
  expect tab.texts(css(".pace [aria-pressed=true]")) == ["Steady"]
}

test "if the browser won't save a win, the page says so at the press, and holds it until a reload" {
  tab = open_tab("/")
  tab.set_storage_full(true)
  mark_the_sailboat(tab, false)
  tab.click("Peel off the paper")
  expect tab.has_text(css("body"), "Your changes couldn't be saved on this device.")
  expect tab.count(css(".star")) == 0
  wait(3s)
  expect tab.count(css(".star")) == 1
  tab.reload()
  expect standings(tab)[0] == "not solved yet"
}
