import test_tabs { css, open_tab, wait }
import ./page_helpers { flask, open_still, press_times, quench }

with test_tabs

test "the page plays the run once, from pure reactant to equilibrium" {
  tab = open_tab("/")
  tab.set_frame_rate(10)
  expect flask(tab).ends_with(": 0.0% 100.0% 0.0%")
  wait(4500ms)
  expect flask(tab).ends_with(": 99.7% 0.0% 0.3%") and tab.is_visible("Pause")
  wait(5s)
  expect flask(tab) == "At equilibrium: 1.7% 0.0% 98.3%"
  tab.click("Play")
  wait(300ms)
  expect flask(tab).ends_with(": 0.0% 100.0% 0.0%")
}

test "a pause holds the moment, and Play goes on from it" {
  tab = open_tab("/")
  tab.set_frame_rate(10)
  wait(3s)
  tab.click("Pause")
  paused = flask(tab)
  wait(2s)
  expect flask(tab) == paused
  tab.click("Play")
  wait(1500ms)
  expect flask(tab).ends_with(": 99.7% 0.0% 0.3%")
}

test "the slider stops the run, and shows the amounts that were worked out by hand" {
  tab = open_tab("/")
  tab.type("Time", "60")
  wait(1s)
  expect flask(tab) == "After 16 ms: 33.2% 66.7% 0.1%"
  tab.type("Time", "150")
  expect flask(tab) == "After 8.8 hours: 55.4% 0.0% 44.6%"
  tab.type("Time", "0")
  expect flask(tab) == "At the start: 0.0% 100.0% 0.0%"
}

test "the chosen time stays when the axis grows" {
  tab = open_tab("/")
  tab.type("Time", "100")
  tab.type("Temperature", "-80")
  expect flask(tab) == "After 10 seconds: 0.0% 100.0% 0.0%"
}

test "no hill or catalyst changes the flask at equilibrium, and a valley does" {
  tab = open_tab("/")
  tab.type("Time", "200")
  for handle in ["Catalyst A", "Hill A", "Catalyst B", "Hill B"] {
    for key in ["home", "end", "pagedown"] {
      tab.press_in(handle, key)
      expect flask(tab) == "At equilibrium: 1.7% 0.0% 98.3%"
    }
  }

  press_times(tab, "Valley A", "down", 10)
  expect flask(tab) == "At equilibrium: 50.0% 0.0% 50.0%"
}

test "dragging across the chart moves the playhead and the bar" {
  tab = open_tab("/")
  width = tab.bounding_box(css(".plot")).width
  tab.point_at(css(".plot"), 5.0, 50.0)
  tab.pointer_down()
  tab.point_at(css(".plot"), width / 2.0, 50.0)
  tab.pointer_up()
  tab.point_at(css(".plot"), 5.0, 50.0)
  expect flask(tab) == "After 10 seconds: 99.7% 0.0% 0.3%"

  (plot, dot) = (tab.bounding_box(css(".plot")), tab.bounding_box(css(".playhead .of-a")))
  expect (dot.x + dot.width / 2.0).is_near(plot.x + width / 2.0, 1.5)
  expect (dot.y + dot.height / 2.0).is_near(plot.y + plot.height * 0.003, 1.5)
  bar = tab.bounding_box(css(".bar")).width
  expect tab.bounding_box(css(".bar .of-a")).width.is_near(bar * 0.997, 0.5)
}

test "Escape leaves a drag across the chart alone, and there's nothing to undo for it" {
  tab = open_still("/")
  tab.resize(1366, 768)
  width = tab.bounding_box(css(".plot")).width
  tab.point_at(css(".plot"), 5.0, 50.0)
  tab.pointer_down()
  tab.point_at(css(".plot"), width / 2.0, 50.0)
  tab.press("escape")
  expect flask(tab) == "After 10 seconds: 99.7% 0.0% 0.3%"
  tab.point_at(css(".plot"), width * 0.75, 50.0)
  tab.pointer_up()
  expect flask(tab) == "After 8.8 hours: 55.4% 0.0% 44.6%" and tab.is_disabled("Undo")
}

test "with reduced motion, nothing plays by itself" {
  tab = open_still("/")
  expect flask(tab) == "At equilibrium: 1.7% 0.0% 98.3%" and tab.is_visible("Play")
}

test "Play and the slider go through all the stages" {
  set_time_limit(120s)
  tab = open_still(quench)
  tab.set_frame_rate(5)
  tab.click("Play")
  wait(1500ms)
  for (stage, celsius) in [(1, "-80"), (2, "40"), (3, "-80"), (4, "-80")] {
    expect flask(tab).starts_with("Stage {stage}, after") and tab.value("Temperature") == celsius
    wait(2250ms)
  }

  expect flask(tab) == "At equilibrium: 4.3% 0.0% 95.7%" and tab.is_visible("Play")
  tab.type("Time", "100")
  expect flask(tab) == "Stage 2, after 10 minutes: 29.0% 0.0% 71.0%"
  tab.press_in("Time", "right")
  wait(1s)
  expect flask(tab) == "Stage 3, after 1.9 µs: 29.0% 0.0% 71.0%"
  expect tab.count(css(".heap.of-a circle")) == 29
}
