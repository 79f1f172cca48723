// Steps that the page's tests share. The labels and scales are written out here, and aren't taken
// from the page's code, so that a slip there can't change both.
import test_tabs { BrowserTab, css, open_blank_tab }
import ./terrain { Point }

// Butadiene is made cold, warmed for ten minutes, and then chilled again.
pub const quench =
  "/?hills=-45_45_45_0_47_47_-50~R~-80_in_1_hours~40_in_10_minutes~-80_in_1_years~-80_in"

// From left to right.
pub const handle_labels: List<Text> = [
  "Valley A", "Hill A", "Catalyst A", "Valley R", "Hill B", "Catalyst B", "Valley B",
]

// Opens the page with reduced motion, so that nothing plays by itself.
pub fn open_still(address: Str) -> BrowserTab {
  tab = open_blank_tab()
  tab.set_reduced_motion(true)
  tab.visit(address)
  tab
}

// Opens the page on a touch screen, with reduced motion unless the run is to play. Phones with the
// same name share what they've saved.
pub fn open_on_phone(
  address: Str,
  height: Int = 800,
  is_playing: Bool = false,
  name: Str = "phone",
) -> BrowserTab {
  tab = open_blank_tab(browser: name)
  tab.add_touch_screen()
  tab.set_reduced_motion(not is_playing)
  tab.resize(390, height)
  tab.visit(address)
  tab
}

pub fn text_of(tab: BrowserTab, selector: Str) -> Text { tab.texts(css(selector)).join(" ") }

// The figures on the valleys' and hills' handles, from left to right.
pub fn heights(tab: BrowserTab) -> Text { text_of(tab, ".handle:not(.catalyst) span") }

pub fn press_times(tab: BrowserTab, target: Str, key: Str, times: Int) {
  for _ in 0..times { tab.press_in(target, key) }
}

// A line on the chart, in percentages of the way across and of the way down.
pub fn points_of(tab: BrowserTab, line: Str) -> List<Point> {
  points = tab.attribute(css(line), "points") else panic("there's no such line")
  points.words().list().map(point => {
    [x, y] = point.split(',').list().filter_map(it => it.to_float()) else panic("not a point")
    Point { x, y }
  })
}

// The percentage that a line on the chart shows, at a whole percentage of the way across.
pub fn plotted(tab: BrowserTab, line: Str, across: Int) -> F64 {
  point = points_of(tab, line).first_where(it => it.x == F64(across)) else panic("no such point")
  100.0 - point.y
}

// The ends of the ground's lines and curves, without the curves' control points. They're at valley
// A, the way over hill A, both sides of valley R, the way over hill B, and valley B.
pub fn skyline_ends(tab: BrowserTab) -> List<Text> {
  points = (tab.attribute(css(".skyline"), "d") else "").words().filter(word => word.has(','))
  [1, 4, 7, 8, 11, 14].map(i => points[i])
}

// How far down the diagram an energy is. The scale is 100 at 12%, and −50 at 87%.
pub fn percent_down(energy: F64) -> F64 { 62.0 - energy / 2.0 }

pub fn pixels_down(tab: BrowserTab, energy: F64) -> F64 {
  tab.bounding_box(css("#diagram")).height * percent_down(energy) / 100.0
}

// How many pixels tall so many kJ/mol are.
pub fn pixels_for(tab: BrowserTab, rise: F64) -> F64 {
  pixels_down(tab, 0.0) - pixels_down(tab, rise)
}

// The moment that's on show, and the amounts of A, R and B then.
pub fn flask(tab: BrowserTab) -> Text { "{text_of(tab, ".flask h3")}: {text_of(tab, ".flask dd")}" }

// The amounts of A, R and B at the end of each stage in the list.
pub fn stage_ends(tab: BrowserTab) -> List<Text> {
  figures = tab.texts(css(".stage li")).map(text => text[2..].replace("%", ""))
  figures.chunks(3).map(three => three.join(" / "))
}

pub fn set_length(tab: BrowserTab, number: Int, count: Int, unit: Str) {
  tab.type("Length of stage {number}", "{count}")
  tab.press("enter")
  tab.type("Unit of stage {number}", unit)
}

// The middle of the thumb, which is 20 pixels wide, goes from −80 at one end to 200 at the other.
pub fn point_at_celsius(tab: BrowserTab, celsius: Int) {
  travel = tab.bounding_box("Temperature").width - 20.0
  tab.point_at("Temperature", 10.0 + travel * F64(celsius + 80) / 280.0, 12.0)
}

// Drags with the mouse, in so many even steps, and keeps the button down.
pub fn drag_temperature(tab: BrowserTab, from: Int, to: Int, steps: Int = 1) {
  point_at_celsius(tab, from)
  tab.pointer_down()
  for step in 1..=steps { point_at_celsius(tab, from + (to - from) * step / steps) }
}

// Puts a finger on the middle of something, or so many pixels to the right of that.
pub fn touch(tab: BrowserTab, target: Str, across: F64 = 0.0, finger: Int = 1) {
  box = tab.bounding_box(target)
  tab.finger_down(target, box.width / 2.0 + across, box.height / 2.0, finger: finger)
}

// Slides a finger to a place that's measured from the middle of something, as that is now.
pub fn slide_finger(tab: BrowserTab, target: Str, across: F64, down: F64, finger: Int = 1) {
  (box, main) = (tab.bounding_box(target), tab.bounding_box(css("main")))
  (x, y) = (box.x + box.width / 2.0 - main.x, box.y + box.height / 2.0 - main.y)
  tab.finger_move(css("main"), x + across, y + down, finger: finger)
}
