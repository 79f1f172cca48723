import test_tabs { css, open_tab }
import ./page_helpers { heights, press_times }

with test_tabs

test "a run of key presses is undone and redone as one step" {
  tab = open_tab("/")
  expect tab.is_disabled("Undo") and tab.is_disabled("Redo")
  press_times(tab, "Hill A", "up", 3)
  press_times(tab, "Valley B", "down", 2)
  tab.click("Undo")
  expect heights(tab) == "−20 68 0 80 −30"
  tab.press("ctrl+z")
  expect heights(tab) == "−20 65 0 80 −30" and tab.is_disabled("Undo")
  tab.click("Redo")
  tab.press("ctrl+shift+z")
  expect heights(tab) == "−20 68 0 80 −32" and tab.is_disabled("Redo")
}

test "a new change rules out Redo, but one that came to nothing doesn't" {
  tab = open_tab("/")
  tab.press_in("Hill A", "up")
  tab.click("Undo")
  tab.press_in("Catalyst A", "up")
  expect tab.is_enabled("Redo") and tab.is_disabled("Undo")
  tab.press_in("Hill B", "up")
  expect tab.is_disabled("Redo")
  tab.press("ctrl+y")
  expect heights(tab) == "−20 65 0 81 −30"
}

test "opening an example can be undone, even if it was opened twice" {
  tab = open_tab("/")
  tab.type("Temperature", "90")
  tab.click("Butadiene + HBr")
  tab.click("Butadiene + HBr")
  tab.click("Undo")
  expect heights(tab) == "−20 65 0 80 −30" and tab.value("Temperature") == "90"
  expect tab.has_text(css(".moral"), "A has the lower hill, and B has the deeper valley.")
}
