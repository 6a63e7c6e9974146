// Where the focus is when Study opens.
import test_tabs { BrowserTab, css }
import ./playing { review_of, teapot }

with test_tabs

// The words have to come just before the list, so that reading on gives the pieces.
fn is_on_words(tab: BrowserTab) -> Bool { tab.count(css("p:focus + .starts")) == 1 }

fn shows_board(tab: BrowserTab, height: Int) -> Bool {
  box = tab.bounding_box(css("#board"))
  box.y > -1.0 and box.y + box.height < F64(height) + 1.0
}

test "another go opens with the focus on Study's words, and the keyboard goes on from there" {
  tab = review_of(teapot, [("fish", "D2", "left"), ("bird", "C4", "up")])
  tab.resize(390, 664)
  tab.click("Try again from move 2")
  expect is_on_words(tab) and shows_board(tab, 664)
  expect tab.texts(css(".starts li"))
    == ["The fish starts on D2, pointing left.", "The bird starts on C4, pointing up."]
  tab.press("tab")
  expect tab.is_focused("Glue on the paper")
  tab.press("enter")
  expect tab.is_visible("Pause")
}
