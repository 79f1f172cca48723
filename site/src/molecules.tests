import test_tabs { BrowserTab, css, open_blank_tab, open_tab, wait }

with test_tabs

fn heaps(tab: BrowserTab) -> List<Int> {
  Substance.all.map(substance => tab.count(css(".heap.of-{substance.name} circle")))
}

test "the dots hop over the hills until the heaps match the amounts" {
  tab = open_tab("/")
  tab.set_frame_rate(10)
  expect heaps(tab) == [0, 100, 0]
  tab.type("Time", "150")
  wait(400ms)
  expect tab.count(css(".hopper")) > 0
  expect heaps(tab).sum() + tab.count(css(".hopper")) == 100
  wait(2s)
  expect heaps(tab) == [55, 0, 45] and tab.count(css(".hopper")) == 0
}

test "with reduced motion, the dots don't hop" {
  tab = open_blank_tab()
  tab.set_reduced_motion(true)
  tab.visit("/")
  tab.type("Time", "60")
  wait(100ms)
  expect heaps(tab) == [33, 67, 0]
}
