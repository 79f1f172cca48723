import test_tabs { BrowserTab, css, open_tab, wait }
import ./page_helpers {
  flask, heights, open_on_phone, open_still, press_times, quench, set_length, slide_finger,
  stage_ends, text_of, touch,
}

with test_tabs

fn cold_then_warm() -> BrowserTab {
  tab = open_still("/")
  tab.click("Cold, then warm")
  tab
}

test "the thermostat sets the chosen stage alone, and a hill changes every stage but not the end" {
  tab = cold_then_warm()
  expect stage_ends(tab) == ["77.6 / 0.0 / 22.4", "12.8 / 0.0 / 87.2"]
  expect tab.texts(css(".results p")) == [
    "In stage 1, the climb to A is 2 kJ/mol lower, so it forms 3.5 times as fast as B. "
      + "A reaches 77.6%, but B overtakes it 4.0 minutes into stage 2.",
    "Valley B is 5 kJ/mol deeper, so there's 6.8 times as much B as A, whatever the hills. "
      + "Getting within 1% of equilibrium takes 30 minutes from the start of stage 2.",
  ]
  tab.click("Stage 1")
  expect tab.texts(css("#late li")) == ["A 12.8%", "R 0.0%", "B 87.2%"]
  tab.click("Stage 2")
  tab.type("Temperature", "100")
  expect stage_ends(tab) == ["77.6 / 0.0 / 22.4", "16.6 / 0.0 / 83.4"]
  tab.click("Undo")
  press_times(tab, "Hill A", "up", 5)
  expect stage_ends(tab) == ["13.4 / 0.0 / 86.6", "12.8 / 0.0 / 87.2"]
}

const quenched: List<Text> = [
  "77.6 / 0.0 / 22.4", "29.0 / 0.0 / 71.0", "29.0 / 0.0 / 71.0", "4.3 / 0.0 / 95.7",
]

test "a quench has four stages and no more, and outlasts a reload or a link" {
  set_time_limit(120s)
  tab = cold_then_warm()
  tab.click("Add a stage")
  tab.type("Temperature", "-80")
  tab.click("Add a stage")
  set_length(tab, 2, 10, "minutes")
  set_length(tab, 3, 1, "years")
  expect stage_ends(tab) == quenched and tab.is_disabled("Add a stage")
  tab.click("Copy link")
  expect (tab.copied() else "").ends_with(quench)
  wait(1s)
  tab.reload()
  expect stage_ends(tab) == quenched and tab.address() == quench
}

test "Explore brings back the procedure and the moment, and so does Undo a removed stage" {
  tab = open_still(quench)
  tab.click("Stage 2")
  expect flask(tab) == "Stage 2, after 10 minutes: 29.0% 0.0% 71.0%"
  expect tab.value("Temperature") == "40"
  tab.click("Challenges")
  tab.click("A sprint")
  expect tab.count(css("#procedure, .stretches")) == 0
  expect flask(tab) == "After 1 second: 99.7% 0.0% 0.3%"
  tab.click("Explore")
  expect stage_ends(tab) == quenched and flask(tab).starts_with("Stage 2, after 10 minutes:")
  tab.click("Remove stage 2")
  expect flask(tab).starts_with("At equilibrium:")
  expect stage_ends(tab) == ["77.6 / 0.0 / 22.4", "77.6 / 0.0 / 22.4", "4.3 / 0.0 / 95.7"]
  tab.click("Undo")
  expect stage_ends(tab) == quenched
}

test "a break changes nothing, and adding a stage pauses the run" {
  tab = open_tab("/")
  expect tab.is_disabled("Remove stage 1") and tab.is_checked("pure R")
  tab.click("Add a stage")
  expect flask(tab).starts_with("At equilibrium:") and tab.is_visible("Play")
  set_length(tab, 1, 5, "hours")
  expect stage_ends(tab)[0] == "71.3 / 0.0 / 28.7"
  tab.click("Add a stage")
  set_length(tab, 1, 2, "hours")
  set_length(tab, 2, 3, "hours")
  expect stage_ends(tab)[1] == "71.3 / 0.0 / 28.7"
}

test "a length that isn't a whole number from 1 to 999 is refused, with a reason" {
  set_time_limit(120s)
  tab = open_still("/?hills=-45_45_45_0_47_47_-50~R~-80_in_1_hours~40_in")
  for typed in ["0", "1000", "-5", "1.5", "abc", "", "1e2", "9".repeat(30)] {
    tab.reload()
    tab.type("Length of stage 1", typed)
    tab.press("enter")
    expect tab.texts(css(".refusal"))
      == ["A length has to be a whole number from 1 to 999, so this stage still lasts 1 hour."]
    expect tab.value("Length of stage 1") == "1" and tab.is_disabled("Undo")
  }

  set_length(tab, 1, 1, "ms")
  tab.click("Stage 1")
  expect flask(tab) == "Stage 1, after 1 ms: 0.3% 99.6% 0.1%" and tab.count(css(".refusal")) == 0
  set_length(tab, 1, 999, "years")
  tab.click("Stage 1")
  expect flask(tab).starts_with("Stage 1, after 999 years:")
}

test "a length has six units to choose from, which agree with its number" {
  tab = open_still("/?hills=-45_45_45_0_47_47_-50~R~-80_in_1_hours~40_in")
  expect text_of(tab, ".length option") == "ms second minute hour day year"
  set_length(tab, 1, 2, "days")
  expect text_of(tab, ".length option") == "ms seconds minutes hours days years"
}

test "the procedure can be edited with the keys, which never lose their place" {
  tab = open_still("/")
  press_times(tab, "Add a stage", "enter", 3)
  expect tab.is_focused("Stage 4")
  tab.press("tab")
  tab.press("enter")
  expect stage_ends(tab).size == 3 and tab.is_focused("Stage 3")

  tab.type("Length of stage 2", "5")
  tab.press("enter")
  tab.press("ctrl+z")
  expect tab.value("Length of stage 2") == "1" and stage_ends(tab).size == 3
  tab.press("ctrl+shift+z")
  expect tab.value("Length of stage 2") == "5" and tab.is_focused("Length of stage 2")
}

fn first_length(tab: BrowserTab) -> Text { tab.texts(css(".stretches span"))[0] }

test "a finger can drag a hill straight after a length is typed, and each is a step of its own" {
  tab = open_on_phone("/")
  tab.click("Cold, then warm")
  tab.type("Length of stage 1", "5")
  tab.scroll_by("Length of stage 1", 0.0, -2000.0)
  touch(tab, "Hill A")
  slide_finger(tab, "Hill A", 0.0, -40.0)
  tab.finger_up()
  expect first_length(tab) == "5 hours," and heights(tab) == "−45 68 0 47 −50"
  tab.tap("Undo")
  expect first_length(tab) == "5 hours," and heights(tab) == "−45 45 0 47 −50"
  tab.tap("Undo")
  expect first_length(tab) == "1 hour," and tab.value("Length of stage 1") == "1"
}

fn speaks_of_starting_as_r(tab: BrowserTab) -> List<Text> {
  phrases: List<Text> = [
    "forms first", "starts as R", "starts here", "times as fast", "kinetic product",
  ]
  phrases.filter(phrase => tab.has_text(css("main"), phrase))
}

test "from A or B, nothing is said to form first, and the end is the same" {
  set_time_limit(120s)
  tab = cold_then_warm()
  expect speaks_of_starting_as_r(tab).size == 4
  tab.click("pure A")
  tab.type("Time", "0")
  expect flask(tab) == "At the start: 100.0% 0.0% 0.0%"
  expect stage_ends(tab) == ["100.0 / 0.0 / 0.0", "12.8 / 0.0 / 87.2"]
  expect tab.texts(css(".headline, #early p")) == [
    "The flask starts as A, but B wins in the end.",
    "The flask starts as pure A, but B overtakes A 6.2 minutes into stage 2.",
  ]
  expect speaks_of_starting_as_r(tab) == []
  tab.click("Valley R")
  expect tab.has_text(css(".coach"), "This valley is the reactant.")
    and speaks_of_starting_as_r(tab) == []

  tab.click("pure B")
  expect tab.texts(css(".leaders span, .medal")) == ["B ahead", "B", "B"]
  expect tab.has_text(css("#late"), "takes 18 minutes from the start of stage 2.")
  expect stage_ends(tab) == ["0.0 / 0.0 / 100.0", "12.8 / 0.0 / 87.2"]
  tab.press("ctrl+z")
  expect tab.is_checked("pure A") and not tab.is_checked("pure B")
}

test "a late catalyst only counts in its own stage, and its handle keeps its setting" {
  set_time_limit(120s)
  tab = open_still("/?hills=-30_75_75_0_85_55_-20_25")
  tab.click("Add a stage")
  set_length(tab, 1, 400, "ms")
  tab.click("Catalysts in stage 1")
  expect stage_ends(tab) == ["16.5 / 83.2 / 0.3", "98.3 / 0.0 / 1.7"]
  expect tab.has_text(css("#early"), "A reaches 16.5%, but B overtakes it 150 µs into stage 2.")
  expect tab.texts(css(".leaders span, .medal")) == ["A ahead", "B ahead", "A ahead", "A", "A"]

  // The last figure is where the ground crosses hill B, as a percentage of the way down.
  for (number, climb, rate, handle, pass) in [
    (1, 85, "0.0080/s", "55, out", "19.50"), (2, 55, "1,400/s", "55", "34.50"),
  ] {
    tab.click("Stage {number}")
    expect tab.is_visible("From heights to rates in stage {number}")
    expect tab.texts(css("tbody :is(td, th)"))[8..11] == ["R → B", "{climb} kJ/mol", rate]
    expect tab.texts(css(".arrows span"))[2] == "{rate} →"
    expect tab.texts(css("#catalyst-b")) == [handle]
    expect (tab.attribute(css(".skyline"), "d") else "").contains("68.00,{pass}")
  }
}
