import test_tabs { css, open_tab }

with test_tabs

test "the page fits a phone, even with its longest figures" {
  tab = open_tab("/?hills=-50_100_100_-50_100_0_-50_-80")
  tab.resize(360, 740)
  expect not tab.overflows_horizontally(css("html"))
  (table, panel) = (tab.bounding_box(css("table")), tab.bounding_box(css(".panel:has(table)")))
  expect table.x + table.width <= panel.x + panel.width
  tab.click("Challenges")
  expect not tab.overflows_horizontally(css("html"))
}

test "no handle covers another, even on a flat landscape on a phone" {
  tab = open_tab("/?hills=-50_-50_-50_-50_-50_-50_-50_25")
  tab.resize(360, 740)
  boxes = tab.bounding_boxes(css(".handle"))
  expect boxes.size == 7
  for i, box in boxes { expect not boxes[..i].any(other => other.overlaps(box)) }
}

test "clicking about at random breaks nothing" {
  set_time_limit(120s)
  tab = open_tab("/")
  tab.set_frame_rate(4)
  tab.run_random_steps(60)
  expect tab.count(css(".handle.valley")) == 3
}
