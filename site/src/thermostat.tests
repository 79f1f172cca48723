import test_tabs { open_blank_tab }

with test_tabs

test "a finger that scrolls the page from the thermostat leaves the temperature alone" {
  tab = open_blank_tab()
  tab.add_touch_screen()
  tab.resize(390, 800)
  tab.visit("/")
  top = tab.bounding_box("Temperature").y
  tab.finger_down("Temperature", 40.0, 10.0)
  tab.finger_move("Temperature", 40.0, -120.0)
  tab.finger_up()
  expect tab.bounding_box("Temperature").y < top
  expect tab.value("Temperature") == "25" and tab.is_disabled("Undo")
}

test "a finger that taps the thermostat, or slides along it, sets it" {
  tab = open_blank_tab()
  tab.add_touch_screen()
  tab.resize(390, 800)
  tab.visit("/")
  tab.tap("Temperature")
  expect tab.value("Temperature") == "60"
  tab.finger_down("Temperature", 150.0, 10.0)
  tab.finger_move("Temperature", 2.0, 14.0)
  tab.finger_up()
  expect tab.value("Temperature") == "-80"
}
