import test_tabs { BrowserTab, css, open_tab }
import ./experiment { Experiment }
import ./helpers { scattered_setups }
import ./landscape { Substance }
import ./link
import ./page_helpers { open_still, plotted, points_of, press_times }
import ./terrain { Point }

with test_tabs

// The axis runs from 1e-6 to 1e8 seconds, so 30% is 15.8 ms, 50% is 10 s and 75% is 31,623 s.
test "the curves show the amounts that were worked out by hand" {
  tab = open_tab("/")
  expect plotted(tab, ".of-reactant .curve", 0) == 100.0
  expect plotted(tab, ".of-reactant .curve", 30).is_near(66.74, 0.02)
  expect plotted(tab, ".of-a .curve", 30).is_near(33.18, 0.02)
  expect plotted(tab, ".of-a .curve", 75).is_near(55.35, 0.02)
  expect plotted(tab, ".of-b .curve", 75).is_near(44.63, 0.02)
  expect plotted(tab, ".of-b .curve", 100).is_near(98.26, 0.02)
}

test "the time labels and the change of lead are in their places" {
  tab = open_tab("/")
  expect (tab.attribute(css(".tick", text: "1 hour"), "style") else "").contains("left: 68.2")
  expect tab.texts(css(".leaders span")) == ["A ahead", "B ahead"]
  expect (tab.attribute(css(".leaders .of-a"), "style") else "").contains("width: 75.5%")
}

test "the band has one part when the race ends as it began" {
  tab = open_tab("/")
  press_times(tab, "Valley A", "pagedown", 2)
  expect tab.texts(css(".leaders span")) == ["A ahead"]
  tab.press_in("Valley A", "pageup")
  press_times(tab, "Hill B", "down", 15)
  expect tab.texts(css(".leaders span")) == ["A and B are level"]
  tab.press_in("Valley B", "down")
  tab.press_in("Hill B", "down")
  expect tab.texts(css(".leaders span")) == ["B ahead"]
}

test "with tied valleys, the band ends in a tie whichever hill is lower" {
  tab = open_tab("/?hills=-20_65_65_0_80_80_-20_25")
  expect tab.texts(css(".leaders span")) == ["A ahead", "Tie"]
  tab.press_in("Hill A", "end")
  expect tab.texts(css(".leaders span")) == ["B ahead", "Tie"]
}

test "with tied hills, the band starts with a tie" {
  tab = open_tab("/?hills=-20_65_65_0_65_65_-30_25")
  expect tab.texts(css(".leaders span")) == ["Tie", "B ahead"]
}

test "a catalyst moves the curves, and leaves the old ones dashed, with the same end" {
  tab = open_tab("/")
  expect tab.count(css(".plot .uncatalyzed")) == 0
  tab.press_in("Catalyst B", "pagedown")
  expect plotted(tab, ".of-b .curve", 75).is_near(98.26, 0.02)
  expect plotted(tab, ".of-b .uncatalyzed", 75).is_near(44.63, 0.02)
  expect plotted(tab, ".of-b .uncatalyzed", 100) == plotted(tab, ".of-b .curve", 100)
}

test "heat evens out the equilibrium" {
  tab = open_tab("/")
  tab.type("Temperature", "200")
  expect tab.texts(css(".reading > *")) == ["200 °C", "473 K"]
  expect plotted(tab, ".of-b .curve", 100).is_near(92.66, 0.02)
}

test "the axis is long enough for the dashed lines to settle too" {
  tab = open_tab("/?hills=-20_65_20_0_80_20_-30_-80")
  expect plotted(tab, ".of-b .uncatalyzed", 100).is_near(99.80, 0.02)
}

test "the scale's lines are at their percentages" {
  tab = open_tab("/")
  (plot, line) = (tab.bounding_box(css(".plot")), tab.bounding_box(css(".level", text: "75%")))
  expect (line.y - plot.y).is_near(plot.height / 4.0, 2.0)
}

// Whether the browser has this substance's color on top at any of some points on the chart. They're
// percentages of the way across and of the way down.
fn shows(tab: BrowserTab, substance: Substance, points: [Point]) -> Bool {
  plot = tab.bounding_box(css(".plot"))
  points.any(point => {
    tab.point_at(css(".plot"), inside(plot.width, point.x), inside(plot.height, point.y))
    tab.count(css(".plot svg .of-{substance.name}:hover")) > 0
  })
}

fn inside(pixels: F64, percent: F64) -> F64 { (pixels * percent / 100.0).clamp(0.5, pixels - 0.5) }

fn are_markers_apart(tab: BrowserTab) -> Bool {
  [one, two, three] = tab.bounding_boxes(css(".playhead span")) else return false
  not (one.overlaps(two) or one.overlaps(three) or two.overlaps(three))
}

test "a dead heat shows both products' lines, and all three markers" {
  tab = open_tab("/?hills=-20_70_70_0_70_70_-20_25")
  for width in [1366, 390] {
    tab.resize(width, 768)
    tab.type("Time", "200")
    halfway_up = List.filled_by(8, i => Point { x: 70.5 + F64(i), y: 50.0 })
    expect shows(tab, :a, halfway_up) and shows(tab, :b, halfway_up)
    expect are_markers_apart(tab)
    tab.type("Time", "0")
    expect are_markers_apart(tab)
  }
}

// The first screen, each pair tied, all three tied, and a tie with and without its catalysts.
const ties: List<Text> = [
  "-20_65_65_0_80_80_-30_25", "-20_70_70_0_70_70_-20_25", "0_60_60_0_90_90_40_25",
  "100_100_100_-50_100_-50_-50_200", "0_70_70_0_70_70_0_25", "-20_80_50_0_80_50_-20_25",
]

test "every line can be seen in every tenth of the chart, whatever it runs with" {
  set_time_limit(300s)
  tab = open_still("/")
  var hidden = List<Text>()
  for i, hills in ties + scattered_setups(4).map(Experiment.plain).map(link.write) {
    tab.resize([1366, 390][i % 2], 768)
    tab.visit("/?hills={hills}")
    for substance in Substance.all {
      for kind in ["curve", "uncatalyzed"] {
        line = ".plot .of-{substance.name} .{kind}"
        if kind == "uncatalyzed" and tab.count(css(line)) == 0 { continue }

        // Asking is slow, so this takes every third point.
        stretches = points_of(tab, line).chunks(3).map(three => three[0])[1..].chunks(8)
        if not stretches.all(points => shows(tab, substance, points)) {
          hidden.push("{substance.letter}'s {kind} in {hills}")
        }
      }
    }
  }

  expect hidden == []
}

test "the markers are always apart, each at its line's height and by the playhead" {
  set_time_limit(300s)
  tab = open_still("/")
  for i, hills in ties + scattered_setups(4).map(Experiment.plain).map(link.write) {
    tab.resize([390, 1366][i % 2], 768)
    tab.visit("/?hills={hills}")
    lines = Substance.all.map(substance => points_of(tab, ".of-{substance.name} .curve"))
    for time in reverse 0..=20 {
      tab.type("Time", "{10 * time}")
      expect are_markers_apart(tab)

      plot = tab.bounding_box(css(".plot"))
      for substance in Substance.all {
        point = lines[Int(substance)][12 * time]
        marker = tab.bounding_box(css(".playhead span", text: substance.letter))
        x = marker.x + marker.width / 2.0 - plot.x
        y = marker.y + marker.height / 2.0 - plot.y
        expect y.is_near(plot.height * point.y / 100.0, 1.5) and -1.0 <= x <= plot.width + 11.0

        // Near an end of the axis, the other two may both be between it and the playhead.
        others = if 1 < time < 19 { 1.0 } else { 2.0 }
        expect x.is_near(plot.width * point.x / 100.0, others * (marker.width + 3.0))
      }
    }
  }
}

test "each stage has a labeled stretch, and the lines join where they meet" {
  tab = open_still("/")
  expect tab.count(css(".stretches")) == 0
  tab.click("Cold, then warm")
  expect tab.texts(css(".stretches div")) == ["Stage 1 1 hour, −80 °C", "Stage 2 40 °C"]
  expect tab.texts(css(".leaders span")) == ["A ahead", "B ahead"]
  line = points_of(tab, ".of-a .curve")
  expect line[120].x == 50.0 and line[119..122].all(point => point.y.is_near(22.35, 0.02))
  expect plotted(tab, ".of-a .curve", 100).is_near(12.78, 0.02)
}

test "a stage's label says so if a catalyst is set, and that stage has it out" {
  tab = open_still("/?hills=-30_75_75_0_85_55_-20~R~25_out_400_ms~25_in")
  labels = css(".stretches div")
  tab.click("Stage 1")
  expect tab.texts(labels) == ["Stage 1 400 ms, 25 °C, no catalyst", "Stage 2 25 °C"]
  tab.click("Catalysts in stage 2")
  expect tab.texts(labels) == ["Stage 1 400 ms, 25 °C, no catalyst", "Stage 2 25 °C, no catalyst"]
  tab.press_in("Catalyst B", "end")
  expect tab.texts(labels) == ["Stage 1 400 ms, 25 °C", "Stage 2 25 °C"]
}

test "the dashed lines go through the same stages, and only show if a catalyst is ever in" {
  tab = open_still("/?hills=-30_75_75_0_85_55_-20~R~25_in_400_ms~25_out")
  expect plotted(tab, ".of-a .uncatalyzed", 50).is_near(16.5, 0.05)
  expect plotted(tab, ".of-b .curve", 50) > 99.9
  expect tab.texts(css("figcaption"))
    == ["Time into each stage, on a log scale. Dashed lines: no catalyst."]
  tab.visit("/?hills=-30_75_75_0_85_55_-20~R~25_out_400_ms~25_out")
  expect tab.count(css(".plot .uncatalyzed")) == 0
  expect tab.texts(css("figcaption")) == ["Time into each stage, on a log scale."]
}

// B passes A just before stage 1 ends. Then the cold makes A favorable, and its catalyst is quick.
test "the band has room for a lead that takes up next to none of the axis" {
  tab = open_still("/?hills=-1_65_0_0_100_100_-30~R~200_out_12_ms~-80_in_1_ms~-80_in_1_ms~-80_in")
  tab.resize(390, 768)
  expect tab.texts(css(".leaders span")) == ["A ahead", "B ahead", "A ahead", "B ahead"]
  expect tab.bounding_boxes(css(".leaders span")).all(box => box.width > 11.0)
}
