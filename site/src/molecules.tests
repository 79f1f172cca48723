import test_tabs { BrowserTab, css, open_tab, wait }
import ./page_helpers { open_still }

with test_tabs

fn heaps(tab: BrowserTab) -> List<Int> {
  Substance.all.map(substance => tab.count(css(".heap.of-{substance.name} circle")))
}

test "the dots hop over the hills until the heaps match the amounts" {
  tab = open_tab("/")
  tab.set_frame_rate(10)
  expect heaps(tab) == [0, 100, 0]
  tab.type("Time", "150")
  wait(400ms)
  expect tab.count(css(".hopper")) > 0
  expect heaps(tab).sum() + tab.count(css(".hopper")) == 100
  wait(2s)
  expect heaps(tab) == [55, 0, 45] and tab.count(css(".hopper")) == 0
}

test "with reduced motion, the dots don't hop" {
  tab = open_still("/")
  tab.type("Time", "60")
  wait(100ms)
  expect heaps(tab) == [33, 67, 0]
}

test "each heap sits on its valley's floor, and moves with it" {
  tab = open_tab("/")
  tab.press_in("Valley B", "pageup")
  picture = tab.bounding_box(css("#diagram"))
  for (name, across, down) in [("a", 0.14, 0.72), ("reactant", 0.5, 0.62), ("b", 0.86, 0.72)] {
    box = tab.bounding_box(css(".heap.of-{name}"))
    expect (box.x + box.width / 2.0 - picture.x).is_near(across * picture.width, 2.0)
    expect (box.y + box.height - picture.y).is_near(down * picture.height, 2.0)
  }
}

test "a dot keeps its color until it reaches the pass" {
  tab = open_tab("/")
  tab.type("Time", "100")
  wait(200ms)
  expect tab.count(css(".hopper.of-reactant")) > 0 and tab.count(css(".hopper.of-a")) == 0
  wait(200ms)
  expect tab.count(css(".hopper.of-a")) > 0
}

test "the dots begin in the valley that the flask starts as, without hopping there" {
  tab = open_tab("/?hills=-45_45_45_0_47_47_-50~A~-80_in")
  wait(100ms)
  expect heaps(tab) == [100, 0, 0]
  tab.click("pure B")
  wait(100ms)
  expect heaps(tab) == [0, 0, 100]
}
