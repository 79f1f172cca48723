import random
import test_tabs { BrowserTab, css }
import ./page_helpers { open_on_phone, slide_finger, touch }

with test_tabs

fn all_that_can_change(tab: BrowserTab) -> List<Text> {
  tab.texts(css(".choices, .handle, .reading, .flask")) + [
    tab.value("Temperature"),
    tab.value("Time"),
    "Undo {tab.is_enabled("Undo")}, Redo {tab.is_enabled("Redo")}",
  ]
}

// A finger on the hint can only scroll. The rest are grouped by whether they're for the time.
const targets: List<(Text, Bool?)> = [
  ("Temperature", false), ("Temperature", false), ("Hill A", false), ("Valley B", false),
  ("Time", true), (css(".plot"), true), (css(".coach"), none),
]

const directions: List<(F64, F64)> = [(40.0, 0.0), (-40.0, 0.0), (0.0, -40.0), (40.0, -40.0)]

test "wherever any fingers land and slide, an interruption takes back all that they did" {
  set_time_limit(300s)
  tab = open_on_phone("/", height: 1500)
  tab.type("Temperature", "0")
  tab.press_in("Hill B", "up")
  tab.tap("Undo")
  before = all_that_can_change(tab)
  var rng = random.new(6), changes = 0
  for _ in 0..40 {
    var down = List<(Int, Text, Bool?)>()
    for finger in 1..=2 + rng.below(2) {
      (target, group) = targets[rng.below(targets.size)]
      touch(tab, target, across: F64(8 * finger - 16), finger: finger)
      down.push((finger, target, group))
      if rng.below(3) > 0 {
        (moved, from, _) = down[rng.below(down.size)]
        (across, up) = directions[rng.below(directions.size)]
        slide_finger(tab, from, across, up, finger: moved)
      }
    }

    // A finger may lift, so long as another goes on with its touch.
    (lifted, _, group) = down[rng.below(down.size)]
    if down.count(it => it.2 == group) > 1 { tab.finger_up(finger: lifted) }
    if all_that_can_change(tab) != before { changes += 1 }
    tab.cancel_touch()
    expect all_that_can_change(tab) == before
    tab.scroll_by(css(".coach"), 0.0, -2000.0)
  }

  expect changes >= 10
}

test "a slider doesn't follow a finger while the page scrolls" {
  set_time_limit(120s)
  tab = open_on_phone("/", height: 1500)
  for slider in ["Temperature", "Time"] {
    (top, before) = (tab.bounding_box(slider).y, all_that_can_change(tab))
    touch(tab, css(".coach"))
    slide_finger(tab, css(".coach"), 0.0, -64.0)
    touch(tab, slider, finger: 2)
    slide_finger(tab, slider, 64.0, 0.0, finger: 2)
    for finger in [2, 1] { tab.finger_up(finger: finger) }
    scrolled_top = tab.bounding_box(slider).y
    expect scrolled_top < top and all_that_can_change(tab) == before

    // The keys still work afterward.
    tab.press_in(slider, "left")
    pressed = all_that_can_change(tab)
    expect pressed != before

    // The browser may take a diagonal swipe for a scroll or for a drag, but it can't be both.
    touch(tab, slider)
    slide_finger(tab, slider, 64.0, -64.0)
    tab.finger_up()
    expect (tab.bounding_box(slider).y < scrolled_top) == (all_that_can_change(tab) == pressed)
  }
}

test "a challenge isn't ticked off until the last finger lifts" {
  set_time_limit(120s)
  tab = open_on_phone("/", height: 1500)
  tab.click("Challenges")
  tab.click("Freeze the race")
  for is_interrupted in [true, false] {
    touch(tab, "Temperature", across: -100.0)
    touch(tab, "Temperature", across: -80.0, finger: 2)
    tab.finger_up(finger: 2)
    expect tab.has_text(css(".reply"), "Solved!") and not tab.is_visible("Solved: Freeze the race")
    if is_interrupted { tab.cancel_touch() } else { tab.finger_up() }
    expect tab.is_visible("Solved: Freeze the race") == (not is_interrupted)
  }
}
