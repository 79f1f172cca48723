import test_tabs { BrowserTab, css, open_tab }
import ./landscape { Substance }
import ./page_helpers { plotted, press_times }

with test_tabs

// The axis runs from 1e-6 to 1e8 seconds, so 30% is 15.8 ms, 50% is 10 s and 75% is 31,623 s.
test "the curves show the amounts that were worked out by hand" {
  tab = open_tab("/")
  expect plotted(tab, ".of-reactant .curve", 0) == 100.0
  expect plotted(tab, ".of-reactant .curve", 30).is_near(66.74, 0.02)
  expect plotted(tab, ".of-a .curve", 30).is_near(33.18, 0.02)
  expect plotted(tab, ".of-a .curve", 75).is_near(55.35, 0.02)
  expect plotted(tab, ".of-b .curve", 75).is_near(44.63, 0.02)
  expect plotted(tab, ".of-b .curve", 100).is_near(98.26, 0.02)
}

test "the time labels and the change of lead are in their places" {
  tab = open_tab("/")
  expect (tab.attribute(css(".tick", text: "1 hour"), "style") else "").contains("left: 68.2")
  expect tab.texts(css(".leaders span")) == ["A ahead", "B ahead"]
  expect (tab.attribute(css(".leaders .of-a"), "style") else "").contains("width: 75.5%")
}

test "the band has one part when the race ends as it began" {
  tab = open_tab("/")
  press_times(tab, "Valley A", "pagedown", 2)
  expect tab.texts(css(".leaders span")) == ["A ahead"]
  tab.press_in("Valley A", "pageup")
  press_times(tab, "Hill B", "down", 15)
  expect tab.texts(css(".leaders span")) == ["A and B are level"]
  tab.press_in("Valley B", "down")
  tab.press_in("Hill B", "down")
  expect tab.texts(css(".leaders span")) == ["B ahead"]
}

test "with tied valleys, the band ends in a tie whichever hill is lower" {
  tab = open_tab("/?hills=-20_65_65_0_80_80_-20_25")
  expect tab.texts(css(".leaders span")) == ["A ahead", "Tie"]
  tab.press_in("Hill A", "end")
  expect tab.texts(css(".leaders span")) == ["B ahead", "Tie"]
}

test "with tied hills, the band starts with a tie" {
  tab = open_tab("/?hills=-20_65_65_0_65_65_-30_25")
  expect tab.texts(css(".leaders span")) == ["Tie", "B ahead"]
}

test "a catalyst moves the curves, and leaves the old ones dashed, with the same end" {
  tab = open_tab("/")
  expect tab.count(css(".plot .uncatalyzed")) == 0
  tab.press_in("Catalyst B", "pagedown")
  expect plotted(tab, ".of-b .curve", 75).is_near(98.26, 0.02)
  expect plotted(tab, ".of-b .uncatalyzed", 75).is_near(44.63, 0.02)
  expect plotted(tab, ".of-b .uncatalyzed", 100) == plotted(tab, ".of-b .curve", 100)
}

test "heat evens out the equilibrium" {
  tab = open_tab("/")
  tab.type("Temperature", "200")
  expect tab.texts(css(".reading > *")) == ["200 °C", "473 K"]
  expect plotted(tab, ".of-b .curve", 100).is_near(92.66, 0.02)
}

test "the axis is long enough for the dashed lines to settle too" {
  tab = open_tab("/?hills=-20_65_20_0_80_20_-30_-80")
  expect plotted(tab, ".of-b .uncatalyzed", 100).is_near(99.80, 0.02)
}

test "the scale's lines are at their percentages" {
  tab = open_tab("/")
  (plot, line) = (tab.bounding_box(css(".plot")), tab.bounding_box(css(".level", text: "75%")))
  expect (line.y - plot.y).is_near(plot.height / 4.0, 2.0)
}

// The substances whose lines a pointer finds on top, at each of some points on the chart. They're
// percentages of the way across, and of the flask.
fn seen_at(tab: BrowserTab, points: [(F64, F64)]) -> List<Substance> {
  plot = tab.bounding_box(css(".plot"))
  var seen = Set<Substance>()
  for (across, amount) in points {
    tab.point_at(css(".plot"), plot.width * across / 100.0, plot.height * (1.0 - amount / 100.0))
    for substance in Substance.all {
      if tab.count(css(".plot svg .of-{substance.name}:hover")) > 0 { seen.add(substance) }
    }
  }

  Substance.all.filter(substance => seen.has(substance))
}

fn are_markers_apart(tab: BrowserTab) -> Bool {
  [one, two, three] = tab.bounding_boxes(css(".playhead span")) else return false
  not (one.overlaps(two) or one.overlaps(three) or two.overlaps(three))
}

test "a dead heat shows both products' lines, and all three markers" {
  tab = open_tab("/?hills=-20_70_70_0_70_70_-20_25")
  for width in [1366, 390] {
    tab.resize(width, 768)
    tab.type("Time", "200")
    expect seen_at(tab, List.filled_by(8, i => (70.5 + F64(i), 50.0))) == [:a, :b]
    expect are_markers_apart(tab)
    tab.type("Time", "0")
    expect are_markers_apart(tab)
  }
}
