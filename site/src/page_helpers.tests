// Steps that the page's tests share.
import test_tabs { BrowserTab, css, open_blank_tab }

// Butadiene is made cold, warmed for ten minutes, and then chilled again.
pub const quench =
  "/?hills=-45_45_45_0_47_47_-50~R~-80_in_1_hours~40_in_10_minutes~-80_in_1_years~-80_in"

// Opens the page with reduced motion, so that nothing plays by itself.
pub fn open_still(address: Str) -> BrowserTab {
  tab = open_blank_tab()
  tab.set_reduced_motion(true)
  tab.visit(address)
  tab
}

// Opens the page on a touch screen, with reduced motion unless the run is to play. Phones with the
// same name share what they've saved.
pub fn open_on_phone(
  address: Str,
  height: Int = 800,
  is_playing: Bool = false,
  name: Str = "phone",
) -> BrowserTab {
  tab = open_blank_tab(browser: name)
  tab.add_touch_screen()
  tab.set_reduced_motion(not is_playing)
  tab.resize(390, height)
  tab.visit(address)
  tab
}

// The figures on the valleys' and hills' handles, from left to right.
pub fn heights(tab: BrowserTab) -> Text { tab.texts(css(".handle:not(.catalyst) span")).join(" ") }

pub fn press_times(tab: BrowserTab, target: Str, key: Str, times: Int) {
  for _ in 0..times { tab.press_in(target, key) }
}

// The percentage that a line on the chart shows, at a whole percentage of the way across.
pub fn plotted(tab: BrowserTab, line: Str, across: Int) -> F64 {
  points = tab.attribute(css(line), "points") else panic("there's no such line")
  point =
    points.words().first_where(it => it.starts_with("{across}.00,")) else panic("no such point")
  100.0 - ((point.cut(',').1 else "").to_float() else panic("that isn't a point"))
}

// The moment that's on show, and the amounts of A, R and B then.
pub fn flask(tab: BrowserTab) -> Text {
  "{tab.texts(css(".flask h3")).join("")}: {tab.texts(css(".flask dd")).join(" ")}"
}

// The amounts of A, R and B at the end of each stage in the list.
pub fn stage_ends(tab: BrowserTab) -> List<Text> {
  figures = tab.texts(css(".stage li")).map(text => text[2..].replace("%", ""))
  figures.chunks(3).map(three => three.join(" / "))
}

pub fn set_length(tab: BrowserTab, number: Int, count: Int, unit: Str) {
  tab.type("Length of stage {number}", "{count}")
  tab.press("enter")
  tab.type("Unit of stage {number}", unit)
}

// The middle of the thumb, which is 20 pixels wide, goes from −80 at one end to 200 at the other.
pub fn point_at_celsius(tab: BrowserTab, celsius: Int) {
  travel = tab.bounding_box("Temperature").width - 20.0
  tab.point_at("Temperature", 10.0 + travel * F64(celsius + 80) / 280.0, 12.0)
}

// Puts a finger on the middle of something, or so many pixels to the right of that.
pub fn touch(tab: BrowserTab, target: Str, across: F64 = 0.0, finger: Int = 1) {
  box = tab.bounding_box(target)
  tab.finger_down(target, box.width / 2.0 + across, box.height / 2.0, finger: finger)
}

// Slides a finger to a place that's measured from the middle of something, as that is now.
pub fn slide_finger(tab: BrowserTab, target: Str, across: F64, down: F64, finger: Int = 1) {
  (box, main) = (tab.bounding_box(target), tab.bounding_box(css("main")))
  (x, y) = (box.x + box.width / 2.0 - main.x, box.y + box.height / 2.0 - main.y)
  tab.finger_move(css("main"), x + across, y + down, finger: finger)
}
