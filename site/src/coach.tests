import test_tabs { css, open_tab }
import ./page_helpers { drag_temperature, flask, heights, open_still, press_times, quench, text_of }

with test_tabs

test "a click on a control says what it's for, and neither that nor Ctrl+Up or Alt+Up moves it" {
  tab = open_still("/")
  tab.click("Hill A")
  expect text_of(tab, ".coach p")
    == "This hill is a transition state. Molecules have to climb it, coming or going."
  tab.click("Catalyst B")
  expect text_of(tab, ".coach p")
    == "Pull this down to add a catalyst, which opens a lower way over the hill."
  drag_temperature(tab, 25, 25)
  tab.pointer_up()
  expect text_of(tab, ".coach p")
    == "The warmer it is, the more molecules have the energy to climb a hill."
  for key in ["ctrl+up", "alt+up"] { tab.press_in("Hill A", key) }
  expect heights(tab) == "−20 65 0 80 −30" and tab.is_disabled("Undo")
}

test "a run of key presses on a hill is described as one change" {
  tab = open_tab("/")
  expect text_of(tab, ".coach p").starts_with("Drag a hill, a valley or a catalyst up or down.")
  press_times(tab, "Hill A", "up", 5)
  expect text_of(tab, ".coach p")
    == "The way over hill A is 5 kJ/mol higher, so forward and backward are both 7.5 times slower. "
      + "The equilibrium hasn't moved."
  tab.press_in("Catalyst B", "pagedown")
  expect text_of(tab, ".coach p").starts_with(
    "The way over hill B is 10 kJ/mol lower, so forward and backward are both 56 times faster."
  )
}

test "a product's valley changes its way back, and its share" {
  tab = open_tab("/")
  tab.press_in("Valley A", "pagedown")
  expect text_of(tab, ".coach p")
    == "Valley A is 10 kJ/mol lower. A forms no faster or slower, but going back is 56 times slower. "
      + "Its share at equilibrium went from 1.7% to 50.0%."
  tab.press_in("Valley A", "pageup")
  expect text_of(tab, ".coach p").starts_with("This valley is a product.")
}

test "a share that's too small to show either way is said to be the same" {
  tab = open_still("/?hills=10_65_65_0_80_80_-30_25")
  tab.press_in("Valley A", "pageup")
  expect text_of(tab, ".coach p")
    == "Valley A is 10 kJ/mol higher. A forms no faster or slower, but going back is 56 times faster. "
      + "Its share at equilibrium is still 0.0%."
}

test "the reactant's valley and the temperature change both products' rates" {
  tab = open_tab("/")
  tab.press_in("Valley R", "pageup")
  expect text_of(tab, ".coach p")
    .starts_with("Valley R is 10 kJ/mol higher, so both products form 56 times faster.")
  tab.type("Temperature", "-5")
  expect text_of(tab, ".coach p").starts_with("It's 30 °C colder. Every step is slower")
  tab.type("Temperature", "65")
  expect text_of(tab, ".coach p").starts_with("It's 40 °C warmer. Every step is faster")
}

test "a handle that can go no further says why" {
  tab = open_tab("/")
  tab.press_in("Catalyst A", "up")
  expect text_of(tab, ".coach p") == "A catalyst can lower a hill, but it can't raise one."
  press_times(tab, "Hill B", "pageup", 3)
  expect text_of(tab, ".coach p") == "That's as far as this diagram goes."
  press_times(tab, "Catalyst A", "pagedown", 7)
  expect text_of(tab, ".coach p").starts_with("A hill can't drop below a valley beside it")
  tab.press_in("Hill A", "down")
  expect text_of(tab, ".coach p")
    .starts_with("Molecules take the catalyst's way over, which hasn't moved")
  tab.press_in("Valley R", "up")
  expect text_of(tab, ".coach p").starts_with("A valley can't rise above the way over a hill")
}

test "only the last stage's temperature is said to move the equilibrium" {
  tab = open_still(quench)
  tab.type("Temperature", "0")
  expect text_of(tab, ".coach p")
    == "Stage 4 is 80 °C warmer. Every step is faster, the highest climb most of all, "
      + "and depth counts for less at equilibrium."
  tab.click("Stage 2")
  tab.type("Temperature", "30")
  expect text_of(tab, ".coach p")
    == "Stage 2 is 10 °C colder. Every step is slower, the highest climb most of all, "
      + "but the equilibrium goes by the last stage."
}

test "a handle's change is told for the stage on show" {
  set_time_limit(120s)
  tab = open_still("/?hills=-20_65_65_0_80_15_-30~R~-80_out_1_ms~25_in")
  tab.press_in("Catalyst B", "pagedown")
  expect text_of(tab, ".coach p").starts_with(
    "The way over hill B is 10 kJ/mol lower in stage 2, so forward and backward are both 56 times"
  )
  tab.click("Stage 1")
  expect text_of(tab, ".coach p") == "The catalysts are out, so nothing changes in stage 1."
  tab.press_in("Valley R", "pageup")
  expect text_of(tab, ".coach p")
    .starts_with("A valley can't rise above a catalyst beside it, even one that's out.")
  tab.press_in("Hill B", "pagedown")
  expect text_of(tab, ".coach p").starts_with(
    "The way over hill B is 10 kJ/mol lower in stage 1, so forward and backward are both 510 times"
  )
  tab.click("Stage 2")
  expect text_of(tab, ".coach p")
    == "Stage 2's rates are the same. The mixture that it's handed from earlier in the procedure "
      + "has changed, but by too little to show."
  tab.press_in("Valley R", "pagedown")
  expect text_of(tab, ".coach p").contains("both products form from R 56 times slower in stage 2.")
}

test "a linked experiment is introduced by its start, and a catalyst that's out says so" {
  tab = open_still("/?hills=-20_65_65_0_80_55_-30~A~25_out_90_minutes~25_in")
  expect text_of(tab, ".moral").starts_with("This is a custom experiment.")
  expect text_of(tab, ".coach p")
    .ends_with("Every molecule starts as A, and has both hills to cross to become B.")
  tab.click("Stage 1")
  expect flask(tab) == "Stage 1, after 90 minutes: 90.4% 0.0% 9.6%"
  tab.click("Catalyst B")
  expect text_of(tab, ".coach p")
    == "The catalysts are out in stage 1. This sets the way over the hill for when they're in."
}

const handed_another = "Stage 2's rates are the same, but it's handed a different mixture. "
  + "The change came from earlier in the procedure."

test "a catalyst that's out of the stage on show still changes what that stage is handed" {
  tab = open_still("/?hills=-20_65_65_0_80_55_-30~R~25_in_1_hours~25_out_1_hours~25_in")
  tab.click("Stage 2")
  expect flask(tab) == "Stage 2, after 1 hour: 1.7% 0.0% 98.3%"
  tab.press_in("Catalyst B", "end")
  expect flask(tab) == "Stage 2, after 1 hour: 87.2% 0.0% 12.8%"
    and text_of(tab, ".coach p") == handed_another
}

test "so does a hill that only an earlier stage has to climb" {
  tab = open_still("/?hills=-20_65_65_0_80_0_-30~R~25_out_1_hours~25_in_1_seconds~25_in")
  tab.click("Stage 2")
  expect flask(tab) == "Stage 2, after 1 second: 92.5% 0.0% 7.5%"
  press_times(tab, "Hill B", "pagedown", 2)
  expect flask(tab) == "Stage 2, after 1 second: 1.7% 0.0% 98.3%"
    and text_of(tab, ".coach p") == handed_another
}

test "a catalyst that only comes in later changes nothing in the stage on show" {
  tab = open_still("/?hills=-20_65_65_0_80_55_-30~R~25_out_1_hours~25_in_1_hours~25_in")
  tab.click("Stage 1")
  tab.press_in("Catalyst B", "end")
  expect flask(tab) == "Stage 1, after 1 hour: 93.2% 0.0% 6.8%"
  expect text_of(tab, ".coach p") == "The catalysts are out, so nothing changes in stage 1."
}

test "nor does a hill that only a later stage has to climb" {
  tab = open_still("/?hills=-20_65_65_0_80_0_-30~R~25_in_1_hours~25_in_1_hours~25_out")
  tab.click("Stage 2")
  tab.press_in("Hill B", "pagedown")
  expect text_of(tab, ".coach p").ends_with("which hasn't moved, so nothing changes in stage 2.")
}

test "the longest message doesn't push the thermostat down" {
  tab = open_still(quench)
  for width in [390, 1366] {
    tab.resize(width, 768)
    room = tab.bounding_box(css(".coach")).height
    tab.press_in("Valley B", "end")
    expect text_of(tab, ".coach p").contains(
      "B forms from R no faster or slower, but going back is 1.7×10²⁶ times faster in stage 4."
    )
    expect tab.bounding_box(css(".coach")).height.is_near(room, 0.1)
    tab.click("Undo")
  }
}
