import random
import test_tabs { BrowserTab, css, open_tab }
import ./page_helpers {
  drag_temperature, flask, heights, open_still, pixels_for, press_times, text_of,
}

with test_tabs

fn open_challenge(title: Str) -> BrowserTab {
  tab = open_tab("/")
  tab.click("Challenges")
  tab.click(title)
  tab
}

test "a solved challenge leads to the next, and is remembered" {
  tab = open_challenge("An upset")
  tab.press_in("Valley A", "pagedown")
  expect text_of(tab, ".reply").starts_with("Watch out")
  tab.press_in("Valley A", "down")
  expect text_of(tab, ".reply") == "Solved! The deeper valley wins, however the hills stand."
  tab.click("Next challenge")
  expect heights(tab) == "−20 65 0 80 −30" and text_of(tab, ".reply").starts_with("Watch out")
  tab.reload()
  tab.click("Challenges")
  expect tab.is_visible("Solved: An upset")
  expect tab.texts(css("[aria-pressed=true]")) == ["The rematch"]
}

test "the controls that a challenge forbids do nothing" {
  tab = open_challenge("The rematch")
  tab.press_in("Valley A", "home")
  tab.drag("Valley A", "Hill A")
  tab.press_in("Hill A", "pagedown")
  expect heights(tab) == "−20 55 0 80 −30" and tab.is_disabled("Temperature")
}

test "saying that it can't be done only solves the one that can't" {
  tab = open_challenge("The rematch")
  tab.click("It can't be done")
  expect text_of(tab, ".reply").starts_with("Solved! A lower hill")
  tab.click("A sprint")
  expect text_of(tab, ".reply").starts_with("Watch out")
  tab.click("It can't be done")
  expect text_of(tab, ".reply") == "It can. B needs a much lower way over than A has."
  expect tab.is_visible("Solved: The rematch") and not tab.is_visible("Solved: A sprint")
}

test "a challenge about a yield shows the moment at which it's judged" {
  tab = open_challenge("A sprint")
  press_times(tab, "Catalyst B", "pagedown", 2)
  press_times(tab, "Catalyst B", "down", 6)
  expect tab.texts(css(".standing")) == ["There's 98.8% B after 1 second."]
  expect flask(tab) == "After 1 second: 1.2% 0.0% 98.8%"
    and text_of(tab, ".reply").starts_with("Watch out")
  tab.press_in("Catalyst B", "down")
  expect text_of(tab, ".reply").starts_with("Solved!")
}

test "leaving the challenges brings back the landscape from before them" {
  tab = open_tab("/")
  tab.press_in("Hill B", "end")
  tab.click("Challenges")
  tab.click("Freeze the race")
  tab.click("Explore")
  expect heights(tab) == "−20 65 0 100 −30" and tab.value("Temperature") == "25"
}

test "so does leaving a challenge that Undo went back into" {
  tab = open_tab("/")
  tab.press_in("Hill B", "end")
  for step in ["Challenges", "Explore", "Winner takes all", "Fast but uphill"] { tab.click(step) }
  for _ in 0..3 { tab.click("Undo") }
  expect tab.texts(css("[aria-pressed=true]")) == ["An upset"]
  tab.click("Explore")
  expect heights(tab) == "−20 65 0 100 −30"
}

test "Undo can't carry a landscape into a challenge" {
  tab = open_tab("/")
  tab.click("Winner takes all")
  tab.click("Challenges")
  tab.click("Undo")
  expect tab.texts(css("[aria-pressed=true]")) == ["Winner takes all"]
  tab.click("Redo")
  expect text_of(tab, ".reply").starts_with("Watch out") and not tab.is_visible("Solved: An upset")
}

test "solving the last one ends the set" {
  tab = open_tab("/")
  tab.store(
    :local,
    "reaction-energy-hills",
    `{"solved":["upset","rematch","sprint","compromise","swap"]}`,
  )
  tab.click("Challenges")
  tab.type("Temperature", "0")
  expect tab.is_visible("All 6 solved")
  expect tab.stored(:local, "reaction-energy-hills")
    == `{"solved":["upset","rematch","sprint","compromise","swap","freeze"]}`
}

test "Trade places is saved under the name that it has always had" {
  tab = open_challenge("Trade places")
  expect text_of(tab, ".coach p") == "Whatever this challenge doesn't allow is locked."
  for handle in ["Valley A", "Catalyst B"] { tab.press_in(handle, "home") }
  expect tab.is_visible("Solved: Trade places")
  expect tab.stored(:local, "reaction-energy-hills") == `{"solved":["swap"]}`
}

test "two tabs that solve different challenges keep each other's progress" {
  (first, second) = (open_challenge("An upset"), open_challenge("The rematch"))
  first.press_in("Valley A", "home")
  second.click("It can't be done")
  for tab in [first, second] {
    expect tab.is_visible("Solved: An upset") and tab.is_visible("Solved: The rematch")
  }
}

test "a drag that's canceled doesn't solve a challenge" {
  tab = open_challenge("An upset")
  tab.point_at("Valley A", 20.0, 10.0)
  tab.pointer_down()
  tab.point_at("Valley A", 20.0, 50.0)
  expect text_of(tab, ".reply").starts_with("Solved!")
  tab.press("escape")
  tab.pointer_up()
  expect text_of(tab, ".reply").starts_with("Watch out") and not tab.is_visible("Solved: An upset")
}

test "a drag that ends too cold earns no tick, and one that's been earned stays" {
  set_time_limit(120s)
  tab = open_challenge("Freeze the race")
  drag_temperature(tab, 120, -80, steps: 20)
  tab.pointer_up()
  expect text_of(tab, ".standing") == "There's 3.8% A after 1 hour."
  expect not tab.is_visible("Solved: Freeze the race")
  tab.reload()
  tab.click("Challenges")
  tab.click("Freeze the race")
  drag_temperature(tab, 120, -30, steps: 20)
  tab.pointer_up()
  expect text_of(tab, ".standing") == "There's 99.9% A after 1 hour."
  expect text_of(tab, ".reply").starts_with("Solved! That's kinetic control")
  expect tab.is_visible("Solved: Freeze the race")
  drag_temperature(tab, -30, -80, steps: 20)
  tab.pointer_up()
  expect text_of(tab, ".reply").starts_with("Watch out")
    and tab.is_visible("Solved: Freeze the race")
}

test "a drag that ends too hot earns no tick" {
  set_time_limit(120s)
  tab = open_challenge("Just right")
  drag_temperature(tab, 25, 200, steps: 20)
  tab.pointer_up()
  expect text_of(tab, ".standing") == "There's 92.7% B after 1 hour."
  expect not tab.is_visible("Solved: Just right")
  drag_temperature(tab, 200, 85, steps: 20)
  tab.pointer_up()
  expect text_of(tab, ".standing") == "There's 96.6% B after 1 hour."
    and tab.is_visible("Solved: Just right")
}

test "a valley that's dragged past the answer and back earns no tick" {
  tab = open_challenge("An upset")
  (picture, knob) = (tab.bounding_box(css("#diagram")), tab.bounding_box("Valley A"))
  (x, y) = (knob.x - picture.x + 20.0, knob.y - picture.y + 10.0)
  tab.point_at(css("#diagram"), x, y)
  tab.pointer_down()
  tab.point_at(css("#diagram"), x, y + pixels_for(tab, 20.0))
  expect heights(tab) == "−40 65 0 80 −30" and text_of(tab, ".reply").starts_with("Solved!")
  tab.point_at(css("#diagram"), x, y + pixels_for(tab, 5.0))
  tab.pointer_up()
  expect heights(tab) == "−25 65 0 80 −30" and not tab.is_visible("Solved: An upset")
}

test "wherever a drag has been, it earns a tick just if it ends at an answer" {
  set_time_limit(300s)
  tab = open_still("/")
  tab.click("Challenges")
  var rng = random.new(5)

  // Each control is dragged to places that are up to so many pixels across and down.
  for (title, control, across, down) in [
    ("An upset", "Valley A", 0.0, 45.0),
    ("A sprint", "Catalyst B", 0.0, 110.0),
    ("Freeze the race", "Temperature", -260.0, 0.0),
    ("Just right", "Temperature", 170.0, 0.0),
    ("Trade places", "Hill B", 0.0, 60.0),
  ] {
    var outcomes = Set<Bool>(), has_gone_past = false
    for _ in 0..8 {
      tab.click(css(".choices button", showing: title))
      if title == "Trade places" { tab.press_in("Valley A", "home") }
      tab.store(:local, "reaction-energy-hills", `{"solved":[]}`)
      (box, origin) = (tab.bounding_box(control), tab.bounding_box(css("h1")))
      (x, y) = (box.x + box.width / 2.0 - origin.x, box.y + box.height / 2.0 - origin.y)
      tab.hover(control)
      tab.pointer_down()
      var answers = List<Bool>()
      for _ in 0..3 {
        part = rng.float()
        tab.point_at(css("h1"), x + across * part, y + down * part)
        answers.push(text_of(tab, ".reply").starts_with("Solved!"))
        expect not tab.is_visible("Solved: {title}")
      }

      tab.pointer_up()
      expect tab.is_visible("Solved: {title}") == answers[2]
      outcomes.add(answers[2])
      if answers.has(true) and not answers[2] { has_gone_past = true }
    }

    expect outcomes.size == 2 and has_gone_past
  }
}
