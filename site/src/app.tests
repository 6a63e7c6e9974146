import test_tabs { css, open_tab, wait }

with test_tabs

test "choosing a mosaic lays out its tiles and pieces" {
  tab = open_tab("/")
  expect tab.count(css(".tile")) == 16 and tab.count(css(".piece")) == 1
  tab.click("8. The Rooster")
  expect tab.count(css(".tile")) == 36 and tab.count(css(".piece")) == 4
}

test "the paper hides every piece, and the moves are named one at a time" {
  tab = open_tab("/")
  tab.click("2. The Teapot")
  tab.click("Glue on the paper")
  wait(2s)
  expect tab.count(css(".paper")) == 16 and tab.count(css(".piece, .tile, .starts")) == 0
  expect tab.has_text(css(".caption"), "Move 1 of 2")
  expect tab.texts(css(".moves li"))[1] == "Still to come"
  wait(3s)
  expect tab.has_text(css(".caption"), "Move 2 of 2") and not tab.is_visible("Still to come")
  wait(2s)
  expect tab.is_visible("Which way up now?")
}

test "the moves wait while they're paused, or while the tab is hidden" {
  tab = open_tab("/")
  tab.click("Glue on the paper")
  wait(2s)
  tab.click("Pause")
  wait(1m)
  tab.click("Go on")
  tab.hide()
  wait(1m)
  tab.show()
  wait(500ms)
  expect tab.has_text(css(".caption"), "Move 1 of 1")
  wait(2s)
  expect tab.is_visible("Which way up now?")
}

test "by step, each move waits to be asked for, and the choice outlasts a reload" {
  tab = open_tab("/")
  tab.click("By step")
  tab.reload()
  tab.click("2. The Teapot")
  tab.click("Glue on the paper")
  wait(1m)
  expect tab.has_text(css(".caption"), "Move 1 of 2")
  tab.click("Next move")
  wait(3s)
  expect tab.is_visible("Which way up now?")
}

test "choosing another mosaic stops the moves, whenever it's done" {
  for delay in [300ms, 2s] {
    tab = open_tab("/")
    tab.click("8. The Rooster")
    tab.click("Glue on the paper")
    wait(delay)
    tab.click("1. The Sailboat")
    wait(10s)
    expect tab.count(css(".piece")) == 1 and tab.count(css(".paper, .guide")) == 0
  }
}
