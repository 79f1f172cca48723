import test_tabs { css, open_tab, wait }
import ./page_helpers { flask, heights, open_still, quench }

with test_tabs

test "a landscape outlasts a reload" {
  tab = open_tab("/")
  tab.press_in("Catalyst B", "pagedown")
  tab.press_in("Valley A", "up")
  tab.type("Temperature", "-5")
  wait(1s)
  tab.reload()
  expect heights(tab) == "−19 65 0 80 −30" and tab.value("Temperature") == "-5"
  expect tab.texts(css(".catalyst")) == ["catalyst", "70"]
  expect tab.has_text(css(".moral"), "This is a custom landscape.") and tab.is_disabled("Undo")
}

test "it outlasts a reload during a challenge too" {
  tab = open_tab("/")
  tab.press_in("Hill B", "end")
  tab.click("Challenges")
  wait(1s)
  tab.reload()
  tab.click("Explore")
  expect heights(tab) == "−20 65 0 100 −30"
}

test "a link to an example opens as that example" {
  tab = open_tab("/?hills=-20_65_65_0_80_55_-30_25")
  expect tab.texts(css("[aria-pressed=true]")) == ["A shortcut"]
}

test "every example shows the same from its address as from its button" {
  set_time_limit(120s)
  tab = open_still("/")
  for example in Example.all {
    tab.click(example.title)
    wait(1s)
    shown = tab.texts(css(".lessons, .workspace, .results"))
    tab.reload()
    wait(1s)
    expect tab.texts(css(".lessons, .workspace, .results")) == shown
  }
}

test "a link to butadiene pauses after an hour, while there's more of A" {
  tab = open_tab("/?hills=-45_45_45_0_47_47_-50_-80")
  tab.set_frame_rate(5)
  wait(10s)
  expect flask(tab) == "After 1 hour: 77.6% 0.0% 22.4%"
}

test "the copied link has even the very latest change" {
  tab = open_tab("/")
  tab.press_in("Hill A", "up")
  tab.click("Copy link")
  expect (tab.copied() else "").ends_with("/?hills=-20_66_66_0_80_80_-30_25")
  expect tab.is_visible("Copied a link to this landscape.")
}

test "in a challenge, the copied link has the landscape that's on show" {
  tab = open_tab("/")
  tab.click("Challenges")
  tab.press_in("Valley A", "up")
  tab.click("Copy link")
  expect (tab.copied() else "").ends_with("/?hills=-19_65_65_0_80_80_-30_25")
}

test "a link with a sunken hill is refused, and the page says so" {
  tab = open_tab("/?hills=-20_-10_-10_0_80_80_-30_25")
  expect heights(tab) == "−20 65 0 80 −30"
  expect tab.is_visible("That link doesn't hold a landscape, so here's the first example.")
}

test "an old link has one stage from R, and says what it always did" {
  tab = open_tab("/?hills=-45_45_45_0_47_47_-50_-80")
  expect tab.texts(css("#early p")) == [
    "The climb to A is 2 kJ/mol lower, so it forms 3.5 times as fast as B. "
      + "A reaches 77.6%, but B overtakes it after 35 thousand years.",
  ]
  wait(1s)
  expect tab.address() == "/?hills=-45_45_45_0_47_47_-50_-80"
}

test "a link with a fifth stage, a length of 0 or 201 °C is refused, and the page says so" {
  tab = open_still(quench)
  expect tab.count(css(".stretches div")) == 4 and tab.count(css(".toast")) == 0
  for (part, broken) in [("~R", "~R~25_in_1_days"), ("_10_", "_0_"), ("~40_", "~201_")] {
    tab.visit(quench.replace(part, broken))
    expect tab.texts(css("[aria-pressed=true]")) == ["Fast or favorable?"]
    expect tab.is_visible("That link's procedure is broken, so here's the first example.")
  }
}
