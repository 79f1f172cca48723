import test_tabs { BrowserTab, css, open_tab, wait }
import ./examples { Example }
import ./page_helpers { flask, heights, open_on_phone, open_still, quench, stage_ends, text_of }

with test_tabs

fn equilibrium(tab: BrowserTab) -> Text { text_of(tab, "#late li") }

test "swapping the hills changes who forms first, and not the equilibrium" {
  tab = open_still("/")
  tab.click("Swap hills")
  expect heights(tab) == "−20 80 0 65 −30"
  expect text_of(tab, ".headline") == "B forms first, and wins in the end too."
  expect text_of(tab, "#early p")
    == "The climb to B is 15 kJ/mol lower, so it forms 420 times as fast as A."
  expect equilibrium(tab) == "A 1.7% R 0.0% B 98.3%"
  expect text_of(tab, ".coach p")
    == "The hills are swapped. Hill A is now 80, and hill B is 65. The equilibrium hasn't moved."
  tab.click("Copy link")
  expect (tab.copied() else "").ends_with("/?hills=-20_80_80_0_65_65_-30_25")
  wait(400ms)
  expect tab.address() == "/?hills=-20_80_80_0_65_65_-30_25"
  tab.click("Swap hills")
  expect heights(tab) == "−20 65 0 80 −30"
}

test "swapping the valleys keeps the rates from R, and each swap is a step of its own" {
  tab = open_still("/")
  tab.click("Swap valleys")
  expect heights(tab) == "−30 65 0 80 −20"
  cells = tab.texts(css("tbody :is(td, th)"))
  expect [0, 2, 8, 10].map(i => cells[i]) == ["R → A", "25/s", "R → B", "0.060/s"]
  expect text_of(tab, ".headline") == "A forms first, and wins in the end too."
  expect equilibrium(tab) == "A 98.3% R 0.0% B 1.7%"
  expect text_of(tab, ".coach p").ends_with("has moved: A went from 1.7% to 98.3%.")

  tab.click("Swap hills")
  expect text_of(tab, ".headline") == "B forms first, but A wins in the end."
  expect text_of(tab, "#early p").ends_with("but A overtakes it after 10 hours.")
  tab.click("Undo")
  expect heights(tab) == "−30 65 0 80 −20" and text_of(tab, ".coach p").starts_with("Drag a hill")
  tab.click("Undo")
  expect heights(tab) == "−20 65 0 80 −30" and tab.is_disabled("Undo")
  tab.click("Redo")
  tab.click("Redo")
  expect heights(tab) == "−30 80 0 65 −20" and tab.is_disabled("Redo")
}

test "a catalyst goes with its hill" {
  tab = open_still("/")
  tab.click("A shortcut")
  tab.click("Swap hills")
  expect heights(tab) == "−20 80 0 65 −30" and tab.texts(css(".catalyst")) == ["55", "catalyst"]
  words = text_of(tab, "#early p")
  expect words.starts_with("The climb to A is 10 kJ/mol lower, so it forms 56 times as fast as B.")
  expect words.ends_with("B overtakes it after 1.4 minutes. With no catalyst, B would lead.")
  expect equilibrium(tab) == "A 1.7% R 0.0% B 98.3%"
}

test "so does a catalyst that's out" {
  tab = open_still("/?hills=-30_75_75_0_85_55_-20~R~25_out_400_ms~25_in")
  tab.click("Stage 1")
  tab.click("Swap hills")
  expect heights(tab) == "−30 85 0 75 −20"
  expect tab.texts(css(".catalyst")) == ["55, out", "catalyst"]
  expect stage_ends(tab) == ["0.3 / 83.2 / 16.5", "98.3 / 0.0 / 1.7"]
}

test "a swap keeps the procedure and the moment" {
  tab = open_still("/")
  tab.click("Cold, then warm")
  tab.click("Stage 1")
  tab.click("Swap hills")
  expect flask(tab) == "Stage 1, after 1 hour: 22.4% 0.0% 77.6%"
  expect equilibrium(tab) == "A 12.8% R 0.0% B 87.2%"
  tab.click("Undo")
  tab.click("Swap valleys")
  expect stage_ends(tab) == ["77.6 / 0.0 / 22.4", "87.2 / 0.0 / 12.8"]
  expect flask(tab) == "Stage 1, after 1 hour: 77.6% 0.0% 22.4%" and tab.is_visible("Play")
}

test "the run plays on through a swap" {
  tab = open_tab("/")
  tab.set_frame_rate(10)
  wait(4500ms)
  moment = text_of(tab, ".flask h3")
  tab.click("Swap hills")
  expect flask(tab) == "{moment}: 0.2% 0.0% 99.8%" and tab.is_visible("Pause")
  tab.click("Swap valleys")
  wait(5s)
  expect flask(tab) == "At equilibrium: 98.3% 0.0% 1.7%"
}

test "two that are alike leave nothing to undo" {
  tab = open_still("/?hills=-20_70_70_0_70_70_-30_25")
  tab.click("Swap hills")
  expect heights(tab) == "−20 70 0 70 −30" and tab.is_disabled("Undo")
  expect text_of(tab, ".coach p") == "The two hills are already alike, so nothing has moved."
  tab.click("Swap valleys")
  expect text_of(tab, ".headline") == "They start level, but A wins in the end."
  expect equilibrium(tab) == "A 98.3% R 0.0% B 1.7%"
}

test "a swap that would put a hill below a valley changes nothing, and keeps Redo" {
  tab = open_still("/?hills=50_65_65_0_49_49_-30_25")
  tab.press_in("Hill B", "up")
  tab.click("Undo")
  for label in ["Swap hills", "Swap valleys"] {
    tab.click(label)
    expect heights(tab) == "50 65 0 49 −30" and tab.is_disabled("Undo")
    expect text_of(tab, ".coach.stopped p").ends_with("First raise hill B, or lower valley A.")
  }

  tab.click("Redo")
  tab.click("Swap hills")
  expect heights(tab) == "50 50 0 65 −30" and tab.count(css(".coach.stopped")) == 0
}

test "the keys reach the buttons, and only Explore has them" {
  tab = open_still("/")
  tab.focus("Valley B")
  tab.press("tab")
  tab.press("tab")
  tab.press("enter")
  expect tab.is_focused("Swap valleys")
  tab.click("Challenges")
  tab.click("Trade places")
  expect not tab.is_visible("Swap hills") and not tab.is_visible("Swap valleys")
  tab.click("Explore")
  expect heights(tab) == "−30 65 0 80 −20"
  expect tab.is_visible("Swap hills") and tab.is_visible("Swap valleys")
}

test "the buttons can be tapped on a phone" {
  tab = open_on_phone("/")
  tab.tap("Swap hills")
  tab.tap("Swap valleys")
  expect heights(tab) == "−30 80 0 65 −20" and not tab.overflows_horizontally(css("html"))
}

test "the buttons are whole, and cover nothing, even with every handle at the bottom" {
  tab = open_still("/?hills=-50_-50_-50_-50_-50_-50_-50_25")
  for width in [320, 390, 960, 1366] {
    tab.resize(width, 768)
    others = tab.bounding_boxes(css("#diagram, .handle, .arrows, .coach"))
    for label in ["Swap hills", "Swap valleys"] {
      box = tab.bounding_box(label)
      expect not others.any(other => other.overlaps(box)) and not tab.overflows_horizontally(label)
      expect box.x >= 0.0 and box.x + box.width <= F64(width)
    }
  }
}

test "no swap's message pushes the thermostat down" {
  set_time_limit(120s)
  tab = open_still("/")
  for link in [quench, "/?hills=-20_100_55_0_99_99_-30_25", "/?hills=50_65_65_0_80_49_-30_25"] {
    for width in [390, 1366] {
      tab.resize(width, 768)
      tab.visit(link)
      room = tab.bounding_box(css(".coach")).height
      for label in ["Swap hills", "Swap valleys"] {
        tab.click(label)
        expect tab.bounding_box(css(".coach")).height.is_near(room, 0.1)
      }
    }
  }
}

test "on a tablet, a second click in the same place swaps back" {
  set_time_limit(120s)
  tab = open_still("/")
  for width in [768, 800, 820] {
    tab.resize(width, 900)
    for example in Example.all {
      tab.click(example.title)
      (first, places) = (heights(tab), tab.bounding_boxes(css("#diagram, .swaps button")))
      tab.hover("Swap hills")
      for is_back in [false, true] {
        tab.pointer_down()
        tab.pointer_up()
        expect tab.bounding_boxes(css("#diagram, .swaps button")) == places
        expect (heights(tab) == first) == is_back
      }
    }
  }
}
