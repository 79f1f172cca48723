import random
import test_tabs { BrowserTab, css, open_tab, wait }
import ./page_helpers { flask, heights, text_of }

with test_tabs

test "an example sets the heights and the temperature, and plays up to its point" {
  tab = open_tab("/")
  tab.set_frame_rate(5)
  tab.click("Butadiene + HBr")
  expect heights(tab) == "−45 45 0 47 −50" and tab.value("Temperature") == "-80"
  wait(10s)
  expect flask(tab) == "After 1 hour: 77.6% 0.0% 22.4%"
  tab.type("Temperature", "40")
  expect flask(tab) == "After 1 hour: 12.8% 0.0% 87.2%"
  tab.click("Play")
  wait(10s)
  expect flask(tab).starts_with("At equilibrium")
}

test "an example that's been changed says so, and can be put back" {
  tab = open_tab("/")
  expect tab.texts(css("[aria-pressed=true]")) == ["Fast or favorable?"]
  tab.press_in("Hill A", "end")
  expect tab.count(css("[aria-pressed=true]")) == 0
  expect tab.has_text(css(".moral"), "Before your changes: A has the lower hill")
  tab.click("Fast or favorable?")
  expect heights(tab) == "−20 65 0 80 −30"
  expect not tab.has_text(css(".moral"), "Before your changes")
  expect tab.has_text(css(".coach"), "Drag a hill")
}

test "Explore brings back the moment from before the challenges, paused" {
  tab = open_tab("/")
  tab.set_frame_rate(5)
  tab.click("Butadiene + HBr")
  wait(10s)
  tab.click("Challenges")
  tab.click("A sprint")
  tab.press_in("Catalyst B", "pagedown")
  tab.click("Play")
  wait(1s)
  tab.click("Explore")
  expect flask(tab) == "After 1 hour: 77.6% 0.0% 22.4%"
  wait(10s)
  expect flask(tab) == "After 1 hour: 77.6% 0.0% 22.4%"
}

fn is_exploring(tab: BrowserTab) -> Bool { tab.is_visible(css(".moral")) }

fn all_on_show(tab: BrowserTab) -> Text { "{text_of(tab, ".handle, .reading")} {flask(tab)}" }

test "however Explore is left, and whatever follows, choosing it brings back what it last showed" {
  set_time_limit(300s)
  tab = open_tab("/")
  tab.set_frame_rate(5)
  var rng = random.new(1), last_explored = "", ways_out = Set<Int>()
  for _ in 0..200 {
    was_exploring = is_exploring(tab)
    if was_exploring { last_explored = all_on_show(tab) }
    moment = tab.texts(css(".flask h3"))
    step = rng.below(9)
    match step {
      0 | 1 | 2 => {
        tab.press(if step == 2 { "ctrl+y" } else { "ctrl+z" })
        expect tab.texts(css(".flask h3")) == moment
      }
      3 | 4 if was_exploring => tab.click("Challenges")
      3 | 4 => {
        tab.click("Explore")
        wait(400ms)
        expect all_on_show(tab) == last_explored and tab.is_visible("Play")
      }
      5 => tab.type("Time", "{rng.below(201)}")
      6 => {
        tab.click(css(".transport button"))
        wait(600ms)
      }
      7 => tab.press_in("Valley B", "down")
      else => tab.click(css(".choices button:nth-child({1 + rng.below(6)})"))
    }

    if was_exploring and not is_exploring(tab) { ways_out.add(step) }
  }

  // It was left by Undo, by Redo and by the tab.
  expect [0, 2, 3].all(step => ways_out.has(step))
}
