import ./plain_bench { Gesture, PlainBench, session, version_of }

// Where the pointer takes hold, which needn't be at the handle's height.
const grabbed_at = 12.25

fn perform(edit bench: Workbench, gesture: Gesture) {
  match gesture {
    :key(handle, rise) => bench.pull(handle, bench.scene.setup.landscape.height(handle) + rise)
    :grab(handle, finger) => bench.grab(handle, Int(finger), grabbed_at)
    :drag(finger, rise) => bench.drag(Int(finger), grabbed_at + F64(rise))
    :let_go(finger) => bench.let_go(Int(finger))
    :lose(finger) => bench.lose(Int(finger))
    :escape => bench.cancel_drag()
    :touch_thermostat => bench.grab_thermostat()
    :let_go_of_thermostat => bench.let_go_of_thermostat()
    :lose_thermostat => bench.lose_thermostat()
    :heat(celsius) => bench.set_temperature(celsius)
    :undo => bench.undo()
    :redo => bench.redo()
    :open_example(example) => bench.open_example(example)
    :open_challenge(challenge) => bench.open_challenge(challenge)
    :leave_challenges => bench.leave_challenges()
  }
}

fn check_against_model(gestures: [Gesture]) {
  var bench = Workbench(Example.race.setup()), model = PlainBench()
  for gesture in gestures {
    perform(edit bench, gesture)
    model.perform(gesture)
    example: Example? = if bench.scene.origin is :example(found) { found } else { none }
    expect version_of(bench.scene.setup, example, bench.scene.challenge()) == model.now()
    expect bench.can_undo() == model.can_undo() and bench.can_redo() == model.can_redo()
  }
}

test "the workbench agrees with a plain list of versions" (gestures: List<Gesture>) {
  check_against_model(gestures)
}

test "it agrees through a long session too" (seed: u16) { check_against_model(session(seed, 300)) }

test "leaving the challenges changes nothing if none is open" {
  check_against_model([:open_example(:shortcut), :leave_challenges])
}

// The proofs cover one Undo or Redo at a time, and this goes to any depth.
test "a session that leaves the valleys and the heat alone never changes the ending" (
  example: Example,
  seed: u16,
) {
  var bench = Workbench(example.setup())
  for gesture in session(seed, 300) {
    match gesture {
      :key(:valley(_), _) | :grab(:valley(_), _) | :heat(_) => continue
      :open_example(_) | :open_challenge(_) => continue
      else => perform(edit bench, gesture)
    }

    expect ending(bench.scene.setup) == ending(example.setup())
  }
}

test "a pointer that's nowhere near the diagram only takes a handle to its limit" {
  var bench = Workbench(Example.race.setup())
  bench.grab(:hill(:a), 0, 65.0)
  bench.drag(0, -1e15)
  expect bench.scene.setup.landscape.hill_a.peak == 0
  bench.drag(0, 1e15)
  expect bench.scene.setup.landscape.hill_a.peak == 100
}
