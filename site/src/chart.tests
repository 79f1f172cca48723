import test_tabs { css, open_tab }
import ./page_helpers { plotted, press_times }

with test_tabs

// The axis runs from 1e-6 to 1e8 seconds, so 30% is 15.8 ms, 50% is 10 s and 75% is 31,623 s.
test "the curves show the amounts that were worked out by hand" {
  tab = open_tab("/")
  expect plotted(tab, ".of-reactant .curve", 0) == 100.0
  expect plotted(tab, ".of-reactant .curve", 30).is_near(66.74, 0.02)
  expect plotted(tab, ".of-a .curve", 30).is_near(33.18, 0.02)
  expect plotted(tab, ".of-a .curve", 75).is_near(55.35, 0.02)
  expect plotted(tab, ".of-b .curve", 75).is_near(44.63, 0.02)
  expect plotted(tab, ".of-b .curve", 100).is_near(98.26, 0.02)
}

test "the time labels and the change of lead are in their places" {
  tab = open_tab("/")
  expect (tab.attribute(css(".tick", text: "1 hour"), "style") else "").contains("left: 68.2")
  expect tab.texts(css(".leaders span")) == ["A ahead", "B ahead"]
  expect (tab.attribute(css(".leaders .of-a"), "style") else "").contains("width: 75.5%")
}

test "the band has one part when the race ends as it began" {
  tab = open_tab("/")
  press_times(tab, "Valley A", "pagedown", 2)
  expect tab.texts(css(".leaders span")) == ["A ahead"]
  tab.press_in("Valley A", "pageup")
  press_times(tab, "Hill B", "down", 15)
  expect tab.texts(css(".leaders span")) == ["A and B are level"]
  tab.press_in("Valley B", "down")
  tab.press_in("Hill B", "down")
  expect tab.texts(css(".leaders span")) == ["B ahead"]
}

test "with tied valleys, the band ends in a tie whichever hill is lower" {
  tab = open_tab("/?hills=-20_65_65_0_80_80_-20_25")
  expect tab.texts(css(".leaders span")) == ["A ahead", "Tie"]
  tab.press_in("Hill A", "end")
  expect tab.texts(css(".leaders span")) == ["B ahead", "Tie"]
}

test "with tied hills, the band starts with a tie" {
  tab = open_tab("/?hills=-20_65_65_0_65_65_-30_25")
  expect tab.texts(css(".leaders span")) == ["Tie", "B ahead"]
}

test "a catalyst moves the curves, and leaves the old ones dashed, with the same end" {
  tab = open_tab("/")
  expect tab.count(css(".plot .uncatalyzed")) == 0
  tab.press_in("Catalyst B", "pagedown")
  expect plotted(tab, ".of-b .curve", 75).is_near(98.26, 0.02)
  expect plotted(tab, ".of-b .uncatalyzed", 75).is_near(44.63, 0.02)
  expect plotted(tab, ".of-b .uncatalyzed", 100) == plotted(tab, ".of-b .curve", 100)
}

test "heat evens out the equilibrium" {
  tab = open_tab("/")
  tab.type("Temperature", "200")
  expect tab.texts(css(".reading > *")) == ["200 °C", "473 K"]
  expect plotted(tab, ".of-b .curve", 100).is_near(92.66, 0.02)
}

test "the axis is long enough for the dashed lines to settle too" {
  tab = open_tab("/?hills=-20_65_20_0_80_20_-30_-80")
  expect plotted(tab, ".of-b .uncatalyzed", 100).is_near(99.80, 0.02)
}

test "the scale's lines are at their percentages" {
  tab = open_tab("/")
  (plot, line) = (tab.bounding_box(css(".plot")), tab.bounding_box(css(".level", text: "75%")))
  expect (line.y - plot.y).is_near(plot.height / 4.0, 2.0)
}
