import test_tabs { BrowserTab, css, open_tab }
import ./page_helpers { press_times }

with test_tabs

fn medals(tab: BrowserTab) -> List<Text> { tab.texts(css(".medal")) }

test "the first screen explains who leads and who wins" {
  tab = open_tab("/")
  expect tab.is_visible("A forms first, but B wins in the end.")
  expect medals(tab) == ["A", "B"]
  expect tab.texts(css(".results p")) == [
    "The climb to A is 15 kJ/mol lower, so it forms 420 times as fast as B. "
      + "A reaches 99.7%, but B overtakes it after 10 hours.",
    "Valley B is 10 kJ/mol deeper, so there's 56 times as much B as A, whatever the hills. "
      + "Getting within 1% of equilibrium takes 2.8 days.",
  ]
  expect tab.texts(css("#late li")) == ["A 1.7%", "R 0.0%", "B 98.3%"]
}

test "a catalyst changes the early leader, but not the winner or its mixture" {
  tab = open_tab("/")
  press_times(tab, "Catalyst B", "down", 15)
  expect medals(tab) == ["Tie", "B"]
  tab.press_in("Catalyst B", "pagedown")
  expect medals(tab) == ["B", "B"]
  expect tab.texts(css("#early p")) == [
    "The climb to B is 10 kJ/mol lower, so it forms 56 times as fast as A. "
      + "With no catalyst, A would lead.",
  ]
  expect tab.texts(css("#late li")) == ["A 1.7%", "R 0.0%", "B 98.3%"]
}

test "a valley changes the winner, but not the early leader" {
  tab = open_tab("/")
  tab.press_in("Valley A", "pagedown")
  expect medals(tab) == ["A", "Tie"]
  tab.press_in("Valley A", "down")
  expect medals(tab) == ["A", "A"]
  expect tab.texts(css("#late li")) == ["A 60.0%", "R 0.0%", "B 40.0%"]
}

// The true amounts are A 0.157%, R 99.686% and B 0.157%.
test "a tie is shown as a tie, with every amount within a tenth" {
  tab = open_tab("/?hills=9_90_90_-7_41_41_9_25")
  expect medals(tab) == ["B", "Tie"]
  expect tab.texts(css("#late li")) == ["A 0.2%", "R 99.6%", "B 0.2%"]
}
