import test_tabs { BrowserTab, css, open_tab }
import ./page_helpers { heights, open_still, pixels_down, press_times, skyline_ends }

with test_tabs

fn point(tab: BrowserTab, across: F64, energy: F64) {
  x = tab.bounding_box(css("#diagram")).width * across
  tab.point_at(css("#diagram"), x, pixels_down(tab, energy))
}

// Takes hold of hill A's handle, which is a little above its peak of 65.
fn hold_hill_a(tab: BrowserTab) {
  point(tab, 0.32, 75.0)
  tab.pointer_down()
}

test "the keys move a handle, and no other" {
  tab = open_tab("/")
  expect heights(tab) == "−20 65 0 80 −30"
  press_times(tab, "Hill B", "up", 2)
  tab.press_in("Valley A", "pagedown")
  tab.press_in("Valley R", "down")
  expect heights(tab) == "−30 65 −1 82 −30"
}

test "a hill stops at a valley, and a valley at a hill" {
  tab = open_tab("/")
  press_times(tab, "Hill A", "pagedown", 8)
  expect heights(tab) == "−20 0 0 80 −30"
  tab.press_in("Valley R", "up")
  tab.press_in("Valley B", "end")
  tab.press_in("Hill B", "down")
  expect heights(tab) == "−20 0 0 80 80"
}

test "the ground is drawn through every height, and the old hill stays above a catalyst" {
  tab = open_tab("/")
  expect tab.count(css("#diagram .uncatalyzed")) == 0
  press_times(tab, "Catalyst B", "pagedown", 3)
  expect tab.texts(css(".catalyst")) == ["catalyst", "50"]
  expect skyline_ends(tab).join(" ")
    == "L18.50,72.00 32.00,29.50 45.50,62.00 L54.50,62.00 68.00,37.00 81.50,77.00"
  expect (tab.attribute(css("#diagram .uncatalyzed"), "d") else "").contains(" 68.00,22.00 C")
}

test "a handle follows the pointer until it's let go" {
  tab = open_tab("/")
  hold_hill_a(tab)
  expect heights(tab) == "−20 65 0 80 −30"
  point(tab, 0.7, 50.0)
  tab.pointer_up()
  point(tab, 0.32, 47.0)
  expect heights(tab) == "−20 40 0 80 −30"
}

test "a mouse can pull the ground itself" {
  tab = open_tab("/")
  point(tab, 0.86, 40.0)
  tab.pointer_down()
  point(tab, 0.86, 55.0)
  tab.pointer_up()
  tab.press("up")
  expect heights(tab) == "−20 65 0 80 −14"
}

test "a hill that's dragged into the ground and back keeps its catalyst" {
  tab = open_tab("/")
  press_times(tab, "Catalyst A", "pagedown", 2)
  hold_hill_a(tab)
  point(tab, 0.32, -45.0)
  expect heights(tab) == "−20 0 0 80 −30"
  point(tab, 0.32, 80.0)
  expect heights(tab) == "−20 70 0 80 −30"
  expect tab.texts(css(".catalyst")) == ["50", "catalyst"]
}

test "Escape puts back what's being dragged" {
  tab = open_tab("/")
  hold_hill_a(tab)
  point(tab, 0.32, 30.0)
  tab.press("escape")
  point(tab, 0.32, 20.0)
  expect heights(tab) == "−20 65 0 80 −30"
}

test "Undo during a drag ends it, and each drag is a step of its own" {
  tab = open_tab("/")
  hold_hill_a(tab)
  point(tab, 0.32, 70.0)
  tab.pointer_up()
  tab.pointer_down()
  point(tab, 0.32, 40.0)
  tab.press("ctrl+z")
  point(tab, 0.32, 20.0)
  expect heights(tab) == "−20 60 0 80 −30"
}

// This is all that Chromium sends if the button comes up where the page can't hear it.
test "a drag is over once the browser takes the pointer away" {
  tab = open_tab("/")
  hold_hill_a(tab)
  point(tab, 0.32, 65.0)
  tab.fire_event("Hill A", "lostpointercapture")
  point(tab, 0.32, 30.0)
  expect heights(tab) == "−20 55 0 80 −30"
}

test "a second finger takes over from the first" {
  tab = open_tab("/")
  width = tab.bounding_box(css("#diagram")).width
  tab.finger_down(css("#diagram"), width * 0.32, pixels_down(tab, 75.0))
  tab.finger_down(css("#diagram"), width * 0.68, pixels_down(tab, 90.0), finger: 2)
  tab.finger_move(css("#diagram"), width * 0.32, pixels_down(tab, 20.0))
  expect heights(tab) == "−20 65 0 80 −30"
  tab.finger_up()
  tab.finger_move(css("#diagram"), width * 0.68, pixels_down(tab, 60.0), finger: 2)
  expect heights(tab) == "−20 65 0 50 −30"
}

test "the scale's marks are at their energies" {
  tab = open_tab("/")
  picture = tab.bounding_box(css("#diagram"))
  for (label, energy) in [("100", 100.0), ("−25", -25.0)] {
    mark = tab.bounding_box(css(".mark", text: label))
    expect (mark.y + mark.height / 2.0 - picture.y).is_near(pixels_down(tab, energy), 1.0)
  }
}

// The rates and the words of the axis that some handle covers any part of.
fn covered_figures(tab: BrowserTab) -> List<Text> {
  figures = css(".arrows span, .mark, .axis-name")
  (texts, knobs) = (tab.texts(figures), tab.bounding_boxes(css(".handle")))
  expect texts.size == 12 and knobs.size == 7

  var covered = List<Text>()
  for i, box in tab.bounding_boxes(figures) {
    if knobs.any(knob => knob.overlaps(box)) { covered.push(texts[i]) }
  }

  covered
}

test "a low catalyst leaves its rates in view" {
  tab = open_tab("/?hills=-45_60_-40_-40_60_-30_-50_25")
  tab.resize(1366, 768)
  expect covered_figures(tab) == []
}

test "valley A leaves the axis in view on a phone" {
  tab = open_tab("/")
  tab.resize(390, 800)
  expect covered_figures(tab) == []
}

test "a catalyst at the very bottom leaves its rates in view, and can still be dragged" {
  tab = open_tab("/")
  for width in [1366, 390] {
    tab.resize(width, 768)
    tab.visit("/?hills=100_100_100_-50_100_-50_-50_200")
    expect tab.texts(css(".arrows span"))[2..] == ["9.9×10¹²/s →", "← 9.9×10¹²/s"]
    expect covered_figures(tab) == []

    point(tab, 0.68, -65.0)
    tab.pointer_down()
    expect tab.count(css(".catalyst.held")) == 1
    point(tab, 0.68, -15.0)
    tab.pointer_up()
    expect tab.attribute("Catalyst B", "aria-valuenow") == "0"
  }
}

// A handle is taller than 10 kJ/mol, so these steps sweep all that it can cover. The widths are on
// both sides of each change of layout.
test "no handle covers a figure, at any height or any width" {
  set_time_limit(300s)
  tab = open_still("/")
  var covered = List<Text>()
  for height in -50..=100 by 10 {
    // Hill A's catalyst is in use, and hill B's isn't.
    levels = [height, 100, height, height, height, height, height]
    tab.visit("/?hills={levels.map(it => "{it}").join("_")}_200")
    for width in [320, 390, 543, 544, 703, 704, 959, 960, 1366, 1920] {
      tab.resize(width, if width == 1920 { 1080 } else { 768 })
      for figure in covered_figures(tab) { covered.push("{figure} at {height}, {width} wide") }
    }
  }

  expect covered == []
}
