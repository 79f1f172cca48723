// The brief's three rules, read back from the running page. No claim says what a view draws, or
// which method a handler calls, so these tests cover that.
import test_tabs { BrowserTab, css, open_tab, wait }
import ./kinetics { Setup }
import ./helpers { scattered_setups }
import ./link
import ./page_helpers {
  handle_labels, open_still, percent_down, pixels_for, set_length, skyline_ends, text_of,
}
import ./plain_bench {
  Gesture, PlainBench, Version, handles, session, staged_session, version_of, with_swaps,
}
import ./plain_chemistry { Amounts, plain_equilibrium, plain_stages }
import ./procedure { Length }

with test_tabs

fn label_of(handle: Handle) -> Text {
  handle_labels[handles.find(handle) else panic("it's listed")]
}

fn check_heights(tab: BrowserTab, version: Version) {
  [a, peak_a, pass_a, r, peak_b, pass_b, b] = version.heights
  figures = tab.texts(css(".handle:not(.catalyst) span")).map(text => text.replace("−", "-"))
  expect figures == [a, peak_a, r, peak_b, b].map(height => "{height}")

  drawn = skyline_ends(tab).map(point => (point.cut(',').1 else "").to_float())
  expect drawn == [a, pass_a, r, r, pass_b, b].map(height => some(percent_down(F64(height))))
}

// The three figures, in tenths of a percent. A minus sign fails the test.
fn tenths_at(tab: BrowserTab, selector: Str) -> List<Int> {
  tab.texts(css(selector)).map(text => {
    figure = (text.words().list().last() else "").strip_suffix("%") else panic("no percentage")
    figure.replace(".", "").parse_digits(10) else panic("not an amount")
  })
}

fn check_amounts(tenths: [Int], amounts: Amounts) {
  expect tenths.size == 3 and tenths.sum() == 1000
  for i, amount in amounts { expect F64(tenths[i]).is_near(1000.0 * amount, 1.0) }
}

// The flask has to be at the end of the time axis.
fn check_ending(tab: BrowserTab, setup: Setup) {
  tenths = tenths_at(tab, "#late li")
  check_amounts(tenths, plain_equilibrium(setup))
  expect tenths_at(tab, ".flask dd") == tenths

  (a, b) = (setup.landscape.valleys.a, setup.landscape.valleys.b)
  headline = text_of(tab, ".headline")
  if a == b {
    expect tab.texts(css("#late .medal")) == ["Tie"] and tenths[0] == tenths[2]
    expect headline.ends_with("ends in a tie.") or headline.starts_with("It's a dead heat")
  } else {
    winner = if a < b { "A" } else { "B" }
    expect tab.texts(css("#late .medal")) == [winner]
    expect headline.contains("{winner} wins")
      or headline.starts_with("{winner} forms first, and wins")
  }
}

test "all sorts of landscapes are shown as they are, and no hill changes how they end" {
  set_time_limit(300s)
  tab = open_tab("/")
  for i, setup in scattered_setups(24) {
    tab.visit("/?hills={link.write(Experiment.plain(setup))}")
    check_heights(tab, version_of(Experiment.plain(setup), none, none))
    for time in [40, 80, 120, 160] {
      tab.type("Time", "{time + i}")
      tenths = tenths_at(tab, ".flask dd")
      expect tenths.size == 3 and tenths.sum() == 1000
    }

    tab.type("Time", "200")
    check_ending(tab, setup)
    before = tab.texts(css("#late li, #late .medal, .flask dd"))
    for (label, key) in [("Catalyst A", "home"), ("Hill B", "home"), ("Hill A", "end")] {
      tab.press_in(label, key)
      expect tab.texts(css("#late li, #late .medal, .flask dd")) == before
    }
  }
}

fn experiment_in(version: Version) -> Experiment {
  stages = version.stages.map(stage => {
    length = stage.length.map(it => "_{it.count}_{it.unit.name}") else ""
    "{stage.celsius}_{if stage.has_catalysts { "in" } else { "out" }}{length}"
  })

  heights = version.heights.map(height => "{height}").join("_")
  link.read("{heights}~{version.start.letter}~{stages.join("~")}")
    else panic("the model keeps the rules")
}

test "the page agrees with a plain model among drags, keys, heat, Escape, Undo and Redo" {
  set_time_limit(300s)
  tab = open_tab("/")
  tab.type("Time", "200")
  var model = PlainBench(), is_down = false
  var mouse = (0.0, 0.0)
  for gesture in session(1, 250) {
    match gesture {
      :key(handle, rise) => tab.press_in(label_of(handle), match rise {
        1 => "up"
        -1 => "down"
        10 => "pageup"
        else => "pagedown"
      })
      :grab(handle, :first) => {
        if is_down {
          tab.pointer_up()
          model.perform(:let_go(:first))
        }

        (picture, knob) = (tab.bounding_box(css("#diagram")), tab.bounding_box(label_of(handle)))
        mouse = (knob.x + knob.width / 2.0 - picture.x, knob.y + knob.height / 2.0 - picture.y)
        tab.point_at(css("#diagram"), mouse.0, mouse.1)
        tab.pointer_down()
        is_down = true
      }
      :drag(:first, rise) if is_down =>
        tab.point_at(css("#diagram"), mouse.0, mouse.1 - pixels_for(tab, F64(rise)))
      :let_go(:first) if is_down => {
        tab.pointer_up()
        is_down = false
      }
      :heat(celsius) if celsius != model.celsius() => tab.type("Temperature", "{celsius}")
      :escape => tab.press("escape")
      :undo => tab.press("ctrl+z")
      :redo => tab.press("ctrl+y")

      // One mouse can't make the rest in the middle of a drag. Other tests have them.
      else => continue
    }

    model.perform(gesture)
    check_heights(tab, model.now())
    check_ending(tab, experiment_in(model.now()).last_setup())
    expect tab.value("Temperature") == "{model.celsius()}"
    expect tab.is_enabled("Undo") == model.can_undo() and tab.is_enabled("Redo") == model.can_redo()
  }
}

test "the address always holds one's own landscape, among examples, challenges, Undo and Redo" {
  set_time_limit(300s)
  tab = open_tab("/?hills=-20_65_65_0_80_80_-30_25")
  tab.set_frame_rate(1)
  var model = PlainBench()
  for drawn in with_swaps(2, session(2, 200)) {
    // The Challenges tab opens the first that's unsolved, and this session solves none.
    gesture = if drawn is :open_challenge(_) { Gesture.open_challenge(:upset) } else { drawn }
    is_exploring = model.now().challenge is none
    match gesture {
      :key(:hill(product), 1) => tab.press_in(label_of(:hill(product)), "up")
      :key(:valley(substance), -10) => tab.press_in(label_of(:valley(substance)), "pagedown")
      :heat(celsius) if is_exploring and celsius != model.celsius() =>
        tab.type("Temperature", "{celsius}")
      :undo => tab.press("ctrl+z")
      :redo => tab.press("ctrl+y")
      :swap(pair) if is_exploring => tab.click("Swap {pair.name}")
      :open_example(example) if is_exploring => tab.click(example.title)
      :open_challenge(_) if is_exploring => tab.click("Challenges")
      :leave_challenges if not is_exploring => tab.click("Explore")
      else => continue
    }

    model.perform(gesture)
    wait(400ms)
    check_heights(tab, model.now())
    expect tab.address() == "/?hills={link.write(experiment_in(model.own()))}"
  }
}

test "the list agrees with the plain models among edits of the procedure, Undo and Redo" {
  set_time_limit(300s)
  tab = open_still("/")
  var model = PlainBench()
  model.perform(:choose(0))
  for drawn in with_swaps(3, staged_session(3, 360)) {
    stages = model.now().stages
    var gesture = drawn
    match drawn {
      :revise(:start_as(start)) if start != model.now().start => tab.click("pure {start.letter}")
      :revise(:add) if stages.size < 4 => tab.press_in("Add a stage", "enter")
      :revise(:remove(i)) if i < stages.size and stages.size > 1 =>
        tab.press_in("Remove stage {i + 1}", "enter")
      :revise(:set_catalysts(i, are_in)) if stages.get(i)?.has_catalysts == (not are_in) =>
        tab.click("Catalysts in stage {i + 1}")
      :revise(:set_length(i, wanted)) if i < stages.size and stages[i].length is some(length) => {
        tab.type("Length of stage {i + 1}", "{wanted.count}")
        tab.press("enter")
        gesture = :revise(:set_length(i, Length { ..length, count: wanted.count }))
      }
      :choose(i) if i < stages.size => tab.click("Stage {i + 1}")
      :heat(celsius) if celsius != model.celsius() => tab.type("Temperature", "{celsius}")
      :swap(pair) => tab.click("Swap {pair.name}")
      :key(handle, -10) => tab.press_in(label_of(handle), "pagedown")
      :undo => tab.press("ctrl+z")
      :redo => tab.press("ctrl+y")
      else => continue
    }

    model.perform(gesture)
    plain = plain_stages(experiment_in(model.now()))
    listed = tenths_at(tab, ".stage li")
    expect listed.size == 3 * plain.size
    for i, three in listed.chunks(3) { check_amounts(three, plain[i].end) }

    expect tab.value("Temperature") == "{model.celsius()}"
    expect plain.size == 1
      or tab.texts(css("[aria-current=step]")) == ["Stage {model.time().0 + 1}"]
    expect tab.is_enabled("Undo") == model.can_undo() and tab.is_enabled("Redo") == model.can_redo()
  }
}
