import test_tabs { BrowserTab, css, open_tab, wait }
import ./page_helpers {
  drag_temperature, flask, open_on_phone, open_still, point_at_celsius, quench, text_of,
}

with test_tabs

test "a finger that taps the thermostat, or slides along it, sets it" {
  tab = open_on_phone("/", is_playing: true)
  tab.tap("Temperature")
  expect tab.value("Temperature") == "60"
  tab.finger_down("Temperature", 150.0, 10.0)
  tab.finger_move("Temperature", 2.0, 14.0)
  tab.finger_up()
  expect tab.value("Temperature") == "-80"
}

// Where the thumb is, and what's written beside it.
fn reading(tab: BrowserTab) -> Text { "{tab.value("Temperature")}: {text_of(tab, ".reading b")}" }

test "Escape cancels a drag of the temperature, but not one that's over" {
  tab = open_tab("/")
  tab.resize(1366, 768)
  drag_temperature(tab, 25, 120)
  expect reading(tab) == "120: 120 °C"
  tab.press("escape")
  expect reading(tab) == "25: 25 °C"
  point_at_celsius(tab, 160)
  expect reading(tab) == "25: 25 °C"
  tab.pointer_up()
  expect reading(tab) == "25: 25 °C" and tab.is_disabled("Undo")

  drag_temperature(tab, 25, 120)
  tab.pointer_up()
  tab.press("escape")
  expect reading(tab) == "120: 120 °C"
  tab.click("Undo")
  expect reading(tab) == "25: 25 °C" and tab.is_disabled("Undo")
}

test "if Undo cuts into a drag, Escape takes back what came after, and leaves Redo" {
  tab = open_still("/")
  tab.resize(1366, 768)
  drag_temperature(tab, 25, 120)
  tab.press("ctrl+z")
  expect reading(tab) == "25: 25 °C"
  point_at_celsius(tab, 160)
  expect reading(tab) == "160: 160 °C"
  tab.press("escape")
  tab.pointer_up()
  expect reading(tab) == "25: 25 °C" and tab.is_disabled("Undo")
  tab.click("Redo")
  expect reading(tab) == "120: 120 °C"
}

test "a drag that's let go away from the slider is over, whether or not it was canceled" {
  tab = open_tab("/")
  tab.resize(1366, 768)
  for (is_canceled, after_key) in [(true, "26: 26 °C"), (false, "121: 121 °C")] {
    drag_temperature(tab, 60, 120)
    if is_canceled { tab.press("escape") }
    tab.point_at("Temperature", 10.0 + (tab.bounding_box("Temperature").width - 20.0) / 1.4, -200.0)
    tab.pointer_up()
    tab.press("right")
    tab.press("escape")
    expect reading(tab) == after_key
  }
}

test "the keys work again once the browser takes the pointer from a canceled drag" {
  tab = open_tab("/")
  tab.resize(1366, 768)
  drag_temperature(tab, 25, 120)
  tab.press("escape")
  tab.fire_event("Temperature", "lostpointercapture")
  tab.press("right")
  expect reading(tab) == "26: 26 °C"
}

test "Escape cancels a finger's drag too, and leaves Redo as it was" {
  tab = open_on_phone("/", is_playing: true)
  tab.type("Temperature", "90")
  tab.click("Undo")
  tab.finger_down("Temperature", 150.0, 10.0)
  tab.finger_move("Temperature", 2.0, 10.0)
  expect reading(tab) == "-80: −80 °C"
  tab.press("escape")
  tab.finger_move("Temperature", 250.0, 10.0)
  tab.finger_up()
  expect reading(tab) == "25: 25 °C" and tab.is_disabled("Undo")
  tab.click("Redo")
  expect reading(tab) == "90: 90 °C"
}

test "a drag is over if Undo locks the thermostat in the middle of it" {
  tab = open_tab("/")
  tab.resize(1366, 768)
  tab.click("Challenges")
  tab.click("Explore")
  drag_temperature(tab, 25, 120)
  tab.press("escape")
  tab.press("ctrl+z")
  expect tab.is_disabled("Temperature")
  tab.point_at(css("h1"), 5.0, 5.0)
  tab.pointer_up()
  tab.click("Explore")
  tab.press_in("Temperature", "right")
  expect reading(tab) == "26: 26 °C"
}

test "a drag stays with the stage where it began, while the run plays on into the next" {
  set_time_limit(120s)
  tab = open_still(quench)
  tab.resize(1366, 768)
  tab.set_frame_rate(5)
  for (is_canceled, second) in [(true, "40 °C"), (false, "160 °C")] {
    tab.type("Time", "90")
    tab.click("Play")
    drag_temperature(tab, 40, 120)
    wait(1500ms)
    expect flask(tab).starts_with("Stage 3,") and reading(tab) == "120: 120 °C"
    expect tab.texts(css(".thermostat .badge")) == ["Stage 2"]
    point_at_celsius(tab, 160)
    if is_canceled { tab.press("escape") }
    tab.pointer_up()
    expect tab.texts(css(".stage .celsius")) == ["−80 °C", second, "−80 °C", "−80 °C"]
    expect reading(tab) == "-80: −80 °C" and tab.texts(css(".thermostat .badge")) == ["Stage 3"]
  }
}
