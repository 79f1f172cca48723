import test_tabs { css, open_tab }

with test_tabs

test "the table and the arrows show the rates that were worked out by hand" {
  tab = open_tab("/")
  expect tab.texts(css("tbody :is(td, th)")).chunks(4).map(cells => cells.join(" | ")) == [
    "R → A | 65 kJ/mol | 25/s | 27 ms",
    "A → R | 85 kJ/mol | 0.0080/s | 1.4 minutes",
    "R → B | 80 kJ/mol | 0.060/s | 12 seconds",
    "B → R | 110 kJ/mol | 3.3×10⁻⁷/s | 24 days",
  ]
  expect tab.texts(css(".arrows span")) == ["← 25/s", "0.0080/s →", "0.060/s →", "← 3.3×10⁻⁷/s"]
}

test "a catalyst speeds up both ways over its own hill" {
  tab = open_tab("/")
  tab.press_in("Catalyst B", "pagedown")
  expect tab.texts(css(".arrows span")) == ["← 25/s", "0.0080/s →", "3.4/s →", "← 1.9×10⁻⁵/s"]
}
