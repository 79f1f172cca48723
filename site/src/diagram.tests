import test_tabs { css, open_tab }

with test_tabs

// A closed outline would put dashes down the picture's sides and along its bottom.
test "the dashes for a hill with no catalyst follow the skyline, and go nowhere else" {
  tab = open_tab("/")
  skyline = tab.attribute(css(".skyline"), "d")
  tab.press_in("Catalyst B", "pagedown")
  expect tab.attribute(css("#stage .uncatalyzed"), "d") == skyline
}
