import ./drags { on_handle, on_thermostat }
import ./plain_bench {
  Gesture, PlainBench, Version, session, staged_session, version_of, with_swaps,
}

// Where the pointer takes hold, which needn't be at the handle's height.
const grabbed_at = 12.25

// It makes no difference which handle hears that a pointer has gone.
const any_handle = Handle.valley(:reactant)

fn perform(edit bench: Workbench, gesture: Gesture) {
  match gesture {
    :key(handle, rise) =>
      bench.pull(handle, bench.scene().experiment.landscape.height(handle) + rise)
    :grab(handle, finger) => bench.grab(on_handle(handle, Int(finger)), grabbed_at)
    :drag(finger, rise) => bench.drag(Int(finger), grabbed_at + F64(rise))
    :let_go(finger) => bench.end_drag(:lift(on_handle(any_handle, Int(finger))))
    :lose(finger) => bench.end_drag(:interruption(on_handle(any_handle, Int(finger))))
    :escape => bench.end_drag(:escape)
    :touch_thermostat(finger) => bench.grab(on_thermostat(Int(finger)), grabbed_at)
    :let_go_of_thermostat(finger) => bench.end_drag(:lift(on_thermostat(Int(finger))))
    :lose_thermostat(finger) => bench.end_drag(:interruption(on_thermostat(Int(finger))))
    :heat(celsius) => bench.set_temperature(celsius)
    :undo => bench.undo()
    :redo => bench.redo()
    :open_example(example) => bench.open_example(example)
    :open_challenge(challenge) => bench.open_challenge(challenge)
    :leave_challenges => bench.leave_challenges()
    :swap(pair) => bench.swap(pair)
    :revise(change) => bench.revise(change)
    :choose(stage) => bench.set_instant(Instant.end_of(stage, bench.scene().experiment.procedure))
  }
}

fn seconds_at(moment: Instant) -> F64 {
  match moment.elapsed {
    :start => 0.0
    :after(seconds) => seconds
    :equilibrium => F64.infinity()
  }
}

fn check_against_model(gestures: [Gesture]) {
  var bench = Workbench(Example.race.experiment()), model = PlainBench()
  for gesture in gestures {
    perform(edit bench, gesture)
    model.perform(gesture)
    example: Example? = if bench.scene().origin is :example(found) { found } else { none }
    expect version_of(bench.scene().experiment, example, bench.scene().challenge())
      == Version { ..model.now(), ids: [] }
    expect (bench.instant.stage, seconds_at(bench.instant)) == model.time()
    expect bench.scene().experiment.procedure.conditions(bench.thermostat_stage()).celsius
      == model.celsius()
    expect bench.history.can_undo() == model.can_undo()
      and bench.history.can_redo() == model.can_redo()
  }
}

test "the workbench agrees with a plain list of versions" (gestures: List<Gesture>) {
  check_against_model(gestures)
}

test "it agrees through a long session too" (seed: u16) { check_against_model(session(seed, 300)) }

test "it agrees while the procedure is edited" (seed: u16) {
  check_against_model(staged_session(seed, 300))
}

test "it agrees among swaps" (seed: u16) {
  check_against_model(with_swaps(seed, session(seed, 100) + staged_session(seed, 150)))
}

test "leaving the challenges changes nothing if none is open" {
  check_against_model([:open_example(:shortcut), :leave_challenges])
}

// The proofs cover one Undo or Redo at a time, and this goes to any depth.
test "a session that leaves the valleys and the heat alone never changes the ending" (
  example: Example,
  seed: u16,
) {
  var bench = Workbench(example.experiment())
  for gesture in with_swaps(seed, session(seed, 300)) {
    match gesture {
      :key(:valley(_), _) | :grab(:valley(_), _) | :swap(:valleys) | :heat(_) => continue
      :open_example(_) | :open_challenge(_) => continue
      else => perform(edit bench, gesture)
    }

    expect ending(bench.scene().experiment.last_setup())
      == ending(example.experiment().last_setup())
  }
}

test "a pointer that's nowhere near the diagram only takes a handle to its limit" {
  var bench = Workbench(Example.race.experiment())
  bench.grab(on_handle(:hill(:a), 0), 65.0)
  bench.drag(0, -1e15)
  expect bench.scene().experiment.landscape.hill_a.peak == 0
  bench.drag(0, 1e15)
  expect bench.scene().experiment.landscape.hill_a.peak == 100
}
