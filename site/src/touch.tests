// Every page test of a touch that's interrupted, and then of one that turns into a scroll.
import random
import test_tabs { BrowserTab, css, open_tab }
import ./page_helpers {
  flask, handle_labels, heights, open_on_phone, pixels_down, pixels_for, slide_finger, text_of,
  touch,
}

with test_tabs

fn all_that_can_change(tab: BrowserTab) -> List<Text> {
  tab.texts(css(".choices, .handle, .reading, .flask")) + [
    tab.value("Temperature"),
    tab.value("Time"),
    "Undo {tab.is_enabled("Undo")}, Redo {tab.is_enabled("Redo")}",
  ]
}

test "a touch that's interrupted changes nothing" {
  tab = open_tab("/")
  x = tab.bounding_box(css("#diagram")).width * 0.32
  tab.finger_down(css("#diagram"), x, pixels_down(tab, 75.0))
  tab.finger_move(css("#diagram"), x, pixels_down(tab, 45.0))
  expect heights(tab) == "−20 35 0 80 −30"
  tab.cancel_touch()
  expect heights(tab) == "−20 65 0 80 −30"
}

test "an interrupted touch with two fingers leaves the temperature alone" {
  tab = open_on_phone("/")
  touch(tab, "Temperature", across: -25.0)
  touch(tab, "Temperature", across: 25.0, finger: 2)
  expect tab.value("Temperature") != "25"
  tab.cancel_touch()
  expect tab.value("Temperature") == "25" and tab.is_disabled("Undo")
}

test "an interrupted touch with two fingers leaves the moment alone, and a run plays on" {
  set_time_limit(120s)
  tab = open_on_phone("/")
  tab.set_frame_rate(10)
  for is_playing in [false, true] {
    if is_playing { tab.tap("Play") }
    for target in [css(".plot"), "Time"] {
      touch(tab, target, across: -25.0)
      touch(tab, target, across: 25.0, finger: 2)
      expect flask(tab).contains(": 99.") and tab.is_visible("Play")
      tab.cancel_touch()
      expect flask(tab).ends_with(
        if is_playing { ": 0.0% 100.0% 0.0%" } else { "At equilibrium: 1.7% 0.0% 98.3%" }
      )
      expect tab.is_visible("Pause") == is_playing
    }
  }
}

// Drags hill A down to 45, and keeps the finger down.
fn hold_hill_a_at_45() -> BrowserTab {
  tab = open_on_phone("/", height: 1500)
  touch(tab, "Hill A")
  slide_finger(tab, "Hill A", 0.0, pixels_for(tab, 20.0))
  expect heights(tab) == "−20 45 0 80 −30"
  tab
}

test "a finger on a handle and one on the chart are two touches, and each counts once it lifts" {
  set_time_limit(120s)
  for lifted in [1, 2] {
    tab = hold_hill_a_at_45()
    touch(tab, css(".plot"), finger: 2)
    chosen = flask(tab)
    expect chosen.starts_with("After ")
    tab.finger_up(finger: lifted)
    tab.cancel_touch()
    if lifted == 1 {
      expect heights(tab) == "−20 45 0 80 −30" and tab.is_enabled("Undo")
      expect text_of(tab, ".flask h3") == "At equilibrium"
    } else {
      expect heights(tab) == "−20 65 0 80 −30" and tab.is_disabled("Undo")
      expect chosen.starts_with("{text_of(tab, ".flask h3")}:")
    }

    tab.close()
  }
}

test "an interruption leaves a key that cut into its touch, and the drag before that" {
  tab = hold_hill_a_at_45()
  tab.press_in("Hill B", "up")
  tab.cancel_touch()
  expect heights(tab) == "−20 45 0 81 −30"
  tab.click("Undo")
  expect heights(tab) == "−20 45 0 80 −30"
  tab.click("Undo")
  expect heights(tab) == "−20 65 0 80 −30"
}

// A finger on the hint can only scroll. The rest are grouped by whether they're for the time.
const targets: List<(Text, Bool?)> = [
  ("Temperature", false), ("Temperature", false), ("Hill A", false), ("Valley B", false),
  ("Time", true), (css(".plot"), true), (css(".coach"), none),
]

const directions: List<(F64, F64)> = [(40.0, 0.0), (-40.0, 0.0), (0.0, -40.0), (40.0, -40.0)]

test "wherever any fingers land and slide, an interruption takes back all that they did" {
  set_time_limit(300s)
  tab = open_on_phone("/", height: 1500)
  tab.type("Temperature", "0")
  tab.press_in("Hill B", "up")
  tab.tap("Undo")
  before = all_that_can_change(tab)
  var rng = random.new(6), changes = 0
  for _ in 0..40 {
    var down = List<(Int, Text, Bool?)>()
    for finger in 1..=2 + rng.below(2) {
      (target, group) = targets[rng.below(targets.size)]
      touch(tab, target, across: F64(8 * finger - 16), finger: finger)
      down.push((finger, target, group))
      if rng.below(3) > 0 {
        (moved, from, _) = down[rng.below(down.size)]
        (across, up) = directions[rng.below(directions.size)]
        slide_finger(tab, from, across, up, finger: moved)
      }
    }

    // A finger may lift, so long as another goes on with its touch.
    (lifted, _, group) = down[rng.below(down.size)]
    if down.count(it => it.2 == group) > 1 { tab.finger_up(finger: lifted) }
    if all_that_can_change(tab) != before { changes += 1 }
    tab.cancel_touch()
    expect all_that_can_change(tab) == before
    tab.scroll_by(css(".coach"), 0.0, -2000.0)
  }

  expect changes >= 10
}

// What's on show after a drag that follows the typing of a length, and after each of two Undos.
fn after_typing(tab: BrowserTab, keys: [Str], target: Str, is_interrupted: Bool) -> List<Text> {
  tab.visit("/?hills=-45_45_45_0_47_47_-50~R~-80_in_1_hours~40_in")
  tab.type("Length of stage 1", "5")
  for key in keys { tab.press(key) }
  touch(tab, target)
  if handle_labels.has(target) {
    slide_finger(tab, target, 0.0, if target.starts_with("Valley") { -20.0 } else { 20.0 })
  } else {
    slide_finger(tab, target, -40.0, 0.0)
  }

  if is_interrupted { tab.cancel_touch() } else { tab.finger_up() }
  var shown = List<Text>()
  for _ in 0..3 {
    shown.push(text_of(tab, ".handle, .reading, .stretches, .flask"))
    if tab.is_enabled("Undo") { tab.tap("Undo") }
  }

  shown
}

test "whatever a finger lands on, a length that's been typed counts as if Enter had been pressed" {
  set_time_limit(300s)
  tab = open_on_phone("/", height: 2000)
  for target in handle_labels + ["Temperature", "Time", css(".plot")] {
    (kept, interrupted) =
      (after_typing(tab, ["enter"], target, false), after_typing(tab, [], target, true))

    expect after_typing(tab, [], target, false) == kept

    // An interruption takes back the drag, and leaves the length.
    expect interrupted[0].contains("5 hours") and interrupted[0] != kept[0]
    expect interrupted[1].contains("1 hour") and interrupted[2] == interrupted[1]
  }
}

type Ending = escape | interruption | release | release_after_going_back

fn all_that_lasts(tab: BrowserTab) -> List<Text> {
  saved = tab.stored(:local, "reaction-energy-hills") else ""
  tab.texts(css(".lessons, .handle, .reading, .flask, .results")) + [saved, tab.address()]
}

test "a drag counts if it's let go at a challenge's answer, and leaves no trace if canceled" {
  set_time_limit(120s)
  for (title, control, from, to) in [
    ("An upset", "Valley A", (20.0, 10.0), (20.0, 50.0)),
    ("A sprint", "Catalyst B", (20.0, 10.0), (20.0, 80.0)),
    ("Freeze the race", "Temperature", (235.0, 10.0), (100.0, 10.0)),
  ] {
    for ending in Ending.all {
      tab = open_on_phone("/", height: 1200, is_playing: true, name: "{title}, {ending.name}")
      tab.click("Challenges")
      tab.click(title)
      before = all_that_lasts(tab)

      // A handle moves with the finger, so the finger's places are taken from the heading.
      (box, origin) = (tab.bounding_box(control), tab.bounding_box(css("h1")))
      (x, y) = (box.x - origin.x, box.y - origin.y)
      tab.finger_down(control, from.0, from.1)
      tab.finger_move(css("h1"), x + to.0, y + to.1)
      expect text_of(tab, ".reply").starts_with("Solved!")
      if ending == :escape { tab.press("escape") }
      if ending == :release_after_going_back {
        tab.finger_move(css("h1"), x + from.0, y + from.1)
        expect text_of(tab, ".reply").starts_with("Watch out")
      }

      if ending == :interruption { tab.cancel_touch() } else { tab.finger_up() }
      if ending is :escape | :interruption {
        expect all_that_lasts(tab) == before
      } else {
        expect tab.is_visible("Solved: {title}") == (ending == :release)
      }

      tab.close()
    }
  }
}

test "a challenge isn't ticked off until the last finger lifts" {
  set_time_limit(120s)
  tab = open_on_phone("/", height: 1500)
  tab.click("Challenges")
  tab.click("Freeze the race")
  for is_interrupted in [true, false] {
    touch(tab, "Temperature", across: -100.0)
    touch(tab, "Temperature", across: -80.0, finger: 2)
    tab.finger_up(finger: 2)
    expect tab.has_text(css(".reply"), "Solved!") and not tab.is_visible("Solved: Freeze the race")
    if is_interrupted { tab.cancel_touch() } else { tab.finger_up() }
    expect tab.is_visible("Solved: Freeze the race") == (not is_interrupted)
  }
}

test "a finger that scrolls the page from the thermostat leaves the temperature alone" {
  tab = open_on_phone("/", is_playing: true)
  top = tab.bounding_box("Temperature").y
  tab.finger_down("Temperature", 40.0, 10.0)
  tab.finger_move("Temperature", 40.0, -120.0)
  tab.finger_up()
  expect tab.bounding_box("Temperature").y < top
  expect tab.value("Temperature") == "25" and tab.is_disabled("Undo")
}

test "a finger that scrolls from the chart lets the run play on, and one that slides along seeks" {
  tab = open_on_phone("/", is_playing: true)
  tab.set_frame_rate(10)
  tab.finger_down(css(".plot"), 200.0, 150.0)
  tab.finger_move(css(".plot"), 200.0, 50.0)
  tab.finger_up()
  expect flask(tab).ends_with(": 0.0% 100.0% 0.0%") and tab.is_visible("Pause")

  tab.finger_down(css(".plot"), 20.0, 100.0)
  tab.finger_move(css(".plot"), tab.bounding_box(css(".plot")).width / 2.0, 104.0)
  tab.finger_up()
  expect flask(tab) == "After 10 seconds: 99.7% 0.0% 0.3%" and tab.is_visible("Play")
}

// A finger on a free handle drags it, so this is a challenge in which they're all locked.
test "scrolling with a finger changes nothing, wherever it lands" {
  set_time_limit(120s)
  tab = open_on_phone("/", height: 1800)
  tab.set_frame_rate(10)
  tab.click("Challenges")
  tab.click("Freeze the race")
  height = tab.bounding_box(css(".workspace")).height.to_int() else panic("it has a height")
  var changed_at = List<Int>()
  for y in 10..height by 24 {
    before = tab.texts(css("main"))
    x = F64(70 + y % 200)
    tab.finger_down(css(".workspace"), x, F64(y))
    tab.finger_move(css(".workspace"), x, F64(y + 60))
    tab.finger_up()
    if tab.texts(css("main")) != before { changed_at.push(y) }
  }

  expect changed_at == []
}

test "a slider doesn't follow a finger while the page scrolls" {
  set_time_limit(120s)
  tab = open_on_phone("/", height: 1500)
  for slider in ["Temperature", "Time"] {
    (top, before) = (tab.bounding_box(slider).y, all_that_can_change(tab))
    touch(tab, css(".coach"))
    slide_finger(tab, css(".coach"), 0.0, -64.0)
    touch(tab, slider, finger: 2)
    slide_finger(tab, slider, 64.0, 0.0, finger: 2)
    for finger in [2, 1] { tab.finger_up(finger: finger) }
    scrolled_top = tab.bounding_box(slider).y
    expect scrolled_top < top and all_that_can_change(tab) == before

    // The keys still work afterward.
    tab.press_in(slider, "left")
    pressed = all_that_can_change(tab)
    expect pressed != before

    // The browser may take a diagonal swipe for a scroll or for a drag, but it can't be both.
    touch(tab, slider)
    slide_finger(tab, slider, 64.0, -64.0)
    tab.finger_up()
    expect (tab.bounding_box(slider).y < scrolled_top) == (all_that_can_change(tab) == pressed)
  }
}
