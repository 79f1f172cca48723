import test_tabs { BoundingBox, BrowserTab, css, open_tab }
import ./challenges { Challenge }
import ./examples { Example }
import ./page_helpers { open_on_phone, open_still }

with test_tabs

// A closed outline would put dashes down the picture's sides and along its bottom.
test "the dashes for a hill with no catalyst follow the skyline, and go nowhere else" {
  tab = open_tab("/")
  skyline = tab.attribute(css(".skyline"), "d")
  tab.press_in("Catalyst B", "pagedown")
  expect tab.attribute(css("#diagram .uncatalyzed"), "d") == skyline
}

// These are on both sides of each change of layout, and where the words above the diagram wrap.
const widths: List<Int> = [320, 340, 367, 368, 390, 543, 640, 703, 704, 768, 820, 900, 960, 1366]

const diagram_and_swaps = css("#diagram, .swaps button")

// A row of choices that grew could gain a scroll bar, which the test's browser doesn't draw. So
// this gives their widths too.
fn places_at_each_width(tab: BrowserTab) -> List<(Int, List<BoundingBox>, List<F64>)> {
  widths.map(width => {
    tab.resize(width, 1200)
    choices = tab.bounding_boxes(css(".choices button"))
    (width, tab.bounding_boxes(diagram_and_swaps), choices.map(box => box.width))
  })
}

// A touch screen has larger type and buttons.
fn open_with(is_touch_screen: Bool) -> BrowserTab {
  if is_touch_screen { open_on_phone("/") } else { open_still("/") }
}

test "no example and no change to one moves the diagram or the Swap buttons, at any width" {
  set_time_limit(300s)
  for is_touch_screen in [false, true] {
    tab = open_with(is_touch_screen)
    places = places_at_each_width(tab)
    for i, example in Example.all {
      tab.click(example.title)
      match i % 3 {
        0 => tab.click("Swap valleys")
        1 => tab.press_in("Hill A", "pagedown")
        else => tab.type("Temperature", "200")
      }

      expect tab.has_text(css(".moral"), "Before your changes")
      expect places_at_each_width(tab) == places
    }

    tab.close()
  }
}

test "nor does anything that's said in a challenge, or its tick" {
  set_time_limit(300s)
  for is_touch_screen in [false, true] {
    tab = open_with(is_touch_screen)
    tab.click("Challenges")
    for challenge in Challenge.all {
      tab.click(challenge.title)
      places = places_at_each_width(tab)
      match challenge {
        :upset => tab.press_in("Valley A", "home")
        :rematch => {
          tab.press_in("Catalyst B", "home")
          tab.click("It can't be done")
        }
        :sprint => for _ in 0..3 { tab.press_in("Catalyst B", "pagedown") }
        :freeze => tab.type("Temperature", "-30")
        :compromise => tab.type("Temperature", "85")
        :trade_places => for target in ["Valley A", "Catalyst B"] { tab.press_in(target, "home") }
      }

      expect tab.is_visible("Solved: {challenge.title}")
      expect places_at_each_width(tab) == places
    }

    expect tab.is_visible("All 6 solved")
    tab.close()
  }
}

test "nor do shorter words further down, when the page is scrolled to its foot" {
  set_time_limit(120s)
  tab = open_still("/")
  tab.resize(1920, 1080)
  for example in Example.all {
    tab.click(example.title)
    tab.focus("Valley B")
    for key in ["end", "home", "end"] {
      tab.scroll_by(css("#late"), 0.0, 2000.0)
      places = tab.bounding_boxes(diagram_and_swaps)
      tab.press(key)
      expect places[0].y < 0.0 and tab.bounding_boxes(diagram_and_swaps) == places
    }
  }
}
