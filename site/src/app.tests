import test_tabs { css, open_tab }

with test_tabs

test "choosing a mosaic lays out its tiles and pieces" {
  tab = open_tab("/")
  expect tab.count(css(".tile")) == 16 and tab.count(css(".piece")) == 1
  tab.click("8. The Rooster")
  expect tab.count(css(".tile")) == 36 and tab.count(css(".piece")) == 4
}
