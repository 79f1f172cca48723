import test_tabs { css, open_tab, wait }
import ./page_helpers { flask, heights, open_still, quench, text_of }

with test_tabs

// Four stages with the longest labels.
const longest: Text = "/?hills=-50_100_100_-50_100_0_-50~A~{"-80_out_999_minutes~".repeat(3)}-80_in"

test "the example in README.md runs as it's shown" {
  tab = open_tab("/?hills=-20_65_65_0_80_80_-30_25")
  tab.set_frame_rate(5)
  wait(9500ms)
  expect tab.is_visible("A forms first, but B wins in the end.")
  expect flask(tab) == "At equilibrium: 1.7% 0.0% 98.3%" and heights(tab) == "−20 65 0 80 −30"
  tab.click("Swap hills")
  expect tab.is_visible("B forms first, and wins in the end too.")
  expect text_of(tab, "#early p").ends_with("so it forms 420 times as fast as A.")
  expect flask(tab) == "At equilibrium: 1.7% 0.0% 98.3%" and heights(tab) == "−20 80 0 65 −30"
}

test "the page fits a phone, even with its longest figures" {
  tab = open_tab("/?hills=-50_100_100_-50_100_0_-50_-80")
  tab.resize(360, 740)
  expect not tab.overflows_horizontally(css("html"))
  (table, panel) = (tab.bounding_box(css("table")), tab.bounding_box(css(".panel:has(table)")))
  expect table.x + table.width <= panel.x + panel.width
  tab.click("Challenges")
  expect not tab.overflows_horizontally(css("html"))
}

test "no handle covers another, even on a flat landscape on a phone" {
  tab = open_tab("/?hills=-50_-50_-50_-50_-50_-50_-50_25")
  tab.resize(360, 740)
  boxes = tab.bounding_boxes(css(".handle"))
  expect boxes.size == 7
  for i, box in boxes { expect not boxes[..i].any(other => other.overlaps(box)) }
}

test "nothing that can be dragged follows the mouse after any end to its drag" {
  set_time_limit(120s)
  tab = open_still("/")
  tab.set_frame_rate(10)
  var stuck = List<Text>()
  for target in [
    "#valley-a",
    "#hill-a",
    "#catalyst-b",
    ".column:nth-child(3 of .column)",
    ".plot",
  ] {
    for ending in ["pointerup", "pointercancel", "lostpointercapture"] {
      tab.point_at(css(target), 15.0, 10.0)
      tab.pointer_down()
      tab.fire_event(css(target), ending)
      before = tab.texts(css(".workspace"))
      tab.point_at(css(target), 25.0, 20.0)
      if tab.texts(css(".workspace")) != before { stuck.push("{target} after {ending}") }
      tab.pointer_up()
    }
  }

  expect stuck == []
}

test "clicking about at random breaks nothing" {
  set_time_limit(120s)
  tab = open_tab("/")
  tab.set_frame_rate(4)
  tab.run_random_steps(60)
  expect tab.count(css(".handle.valley")) == 3
}

test "four stages fit a phone, with the list and the chart's labels all clear" {
  set_time_limit(120s)
  tab = open_still("/")
  for (link, width) in [(quench, 390), (longest, 360)] {
    tab.resize(width, 740)
    tab.visit(link)
    expect not tab.overflows_horizontally(css("html"))
    for number in 1..=4 {
      expect not tab.overflows_horizontally(css(".stage:nth-child({number})"))
      expect not tab.overflows_horizontally(css(".stretches div:nth-child({number})"))
    }

    labels = tab.bounding_boxes(css(".tick span, .stretches div, figcaption"))
    for i, box in labels { expect not labels[..i].any(other => other.overlaps(box)) }
  }
}

test "with up to four stages, a laptop shows the diagram, swaps, thermostat, chart and flask together" {
  set_time_limit(120s)
  tab = open_still("/")
  tab.resize(1366, 768)
  for link in ["/", quench, longest] {
    tab.visit(link)
    boxes = tab.bounding_boxes(css("#diagram, .swaps button, .thermostat, figure, .flask"))
    expect boxes.size == 6 and boxes.all(box => box.y >= 0.0 and box.y + box.height <= 768.0)
  }
}
