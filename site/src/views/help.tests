// What the help shows, and that it fits.
import test_tabs { BrowserTab, css }
import ../playing { icon_turns, open_puzzle }
import ../samples { teapot }

with test_tabs

test "the help's examples show what each move does to a piece that points right" {
  tab = open_puzzle(teapot)
  tab.press("?")
  expect icon_turns(tab, ".example > :last-child", ["fish", "bird", "leaf"])
    == ["rotate(270)", "rotate(180)", "rotate(90)"]
}

fn expect_keys_in_help(tab: BrowserTab) {
  tab.press("?")
  expect tab.texts(css(".help dt")) == [
    "Glue on the paper",
    "Play or pause the moves",
    "Peel off the paper",
    "Deal another, before or after a round",
    "How to play",
  ]

  expect tab.texts(css(".help dd")) == ["G", "K", "P", "N", "?"]
  expect not tab.overflows_horizontally(css("html, .help, .help dl"))
  tab.click("Got it")
  expect tab.count(css("dialog[open]")) == 0
}

test "the help lists the keys in a narrow window" {
  (width, height) = each((683, 700), (320, 568))
  tab = open_puzzle(teapot)
  tab.resize(width, height)
  expect_keys_in_help(tab)
}

test "the help says the same at every width, and fits" {
  set_time_limit(2m)
  tab = open_puzzle(teapot)
  tab.press("?")
  on_a_desktop = tab.texts(css(".help"))
  for width in reverse 8..=32 {
    tab.resize(width * 40, 568)
    expect tab.texts(css(".help")) == on_a_desktop
    expect not tab.overflows_horizontally(css("html, .help, .help dl"))
    box = tab.bounding_box(css(".help"))
    expect box.x >= 0.0 and box.x + box.width <= F64(width * 40)
  }
}
