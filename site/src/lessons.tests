import test_tabs { css, open_tab, wait }
import ./page_helpers { flask, heights }

with test_tabs

test "an example sets the heights and the temperature, and plays up to its point" {
  tab = open_tab("/")
  tab.set_frame_rate(5)
  tab.click("Butadiene + HBr")
  expect heights(tab) == "−45 45 0 47 −50" and tab.value("Temperature") == "-80"
  wait(10s)
  expect flask(tab) == "After 1 hour: 77.6% 0.0% 22.4%"
  tab.type("Temperature", "40")
  expect flask(tab) == "After 1 hour: 12.8% 0.0% 87.2%"
  tab.click("Play")
  wait(10s)
  expect flask(tab).starts_with("At equilibrium")
}

test "an example that's been changed says so, and can be put back" {
  tab = open_tab("/")
  expect tab.texts(css("[aria-pressed=true]")) == ["Fast or favorable?"]
  tab.press_in("Hill A", "end")
  expect tab.count(css("[aria-pressed=true]")) == 0
  expect tab.has_text(css(".moral"), "Before your changes: A has the lower hill")
  tab.click("Fast or favorable?")
  expect heights(tab) == "−20 65 0 80 −30"
  expect not tab.has_text(css(".moral"), "Before your changes")
  expect tab.has_text(css(".coach"), "Drag a hill")
}

test "Explore brings back the moment from before the challenges, paused" {
  tab = open_tab("/")
  tab.set_frame_rate(5)
  tab.click("Butadiene + HBr")
  wait(10s)
  tab.click("Challenges")
  tab.click("A sprint")
  tab.press_in("Catalyst B", "pagedown")
  tab.click("Play")
  wait(1s)
  tab.click("Explore")
  expect flask(tab) == "After 1 hour: 77.6% 0.0% 22.4%"
  wait(10s)
  expect flask(tab) == "After 1 hour: 77.6% 0.0% 22.4%"
}
