// Proofs about how drags end on the workbench. The page calls nothing here.
import ./drags { DragEnd, Pointer, Target }
import ./instant { Instant }
import ./kinetics { Celsius }
import ./workbench { Workbench, end_alike, is_on_a_hill }

must only panic explicitly

pub proof fn a_lift_takes_nothing_back(start: Workbench, pointer: Pointer) {
  claim after_end(start, :lift(pointer)) is some(lifted)
    and identical(lifted.history, start.history)
    and if pointer.target == :thermostat { lifted.drags.thermostat == :free }
}

pub proof fn nor_does_another_edit(start: Workbench) {
  claim after_end(start, :other_edit) is some(ended) and identical(ended.history, start.history)
}

pub proof fn escape_takes_back_what_is_being_dragged(start: Workbench) {
  claim after_end(start, :escape) is some(escaped)
    and if start.drags.is_adjusting(start.history) {
      escaped.scene().experiment == start.history.adjustment?.before
    } else {
      escaped.scene() == start.scene()
    }

  claim if start.drags.held() is none and start.drags.thermostat is not :held(_) {
    after_end(start, :escape) is some(escaped) and identical(escaped, start)
  }

  claim if is_on_a_hill(start.drags.held()) {
    after_end(start, :escape) is some(escaped) and end_alike(start.scene(), escaped.scene())
  }
}

// A drag of the thermostat outlasts an edit that cuts into its touch. Then only what came after
// that is taken back.
pub proof fn an_interruption_takes_back_its_touch(start: Workbench, pointer: Pointer) {
  spec touch = start.drags.touch
  claim after_end(start, :interruption(pointer)) is some(ended)
    and if touch.has(pointer.id) {
      ended.scene() == touch.before?.scene and ended.drags.held() is none
    } else if pointer.target != :thermostat {
      identical(ended, start)
    } else if start.history.adjustment is some(latest) and latest.control is :temperature(_) {
      ended.scene() == start.scene().with_experiment(latest.before)
    } else {
      ended.scene() == start.scene()
    }

  claim if is_on_a_hill(start.drags.held())
      and touch.before?.scene.experiment == start.history.adjustment?.before {
    after_end(start, :interruption(pointer)) is some(ended)
      and end_alike(start.scene(), ended.scene())
  }
}

// A claim can't call a method that edits, so it calls this. Its result is optional only because the
// prover doesn't assume that a call returns.
fn after_end(take bench: Workbench, how: DragEnd) -> Workbench? {
  bench.end_drag(how)
  bench
}

// Where a pointer has got to, if it's on the thermostat and if it's on a handle.
pub data Move { celsius: Celsius, energy: F64 }

// However far a drag had got, and wherever the pointer goes afterward, Escape leaves no trace of
// it.
pub fn after_canceled_drag(
  take bench: Workbench,
  target: Target,
  moves: [Move],
  later_moves: [Move],
) -> Workbench {
  require bench.drags.thermostat == :free
  require bench.scene().allows(target.control(bench.instant.stage))

  claim result.scene() == old bench.scene()
  claim result.history.can_undo() == old bench.history.can_undo()
    and result.history.can_redo() == old bench.history.can_redo()

  bench.grab(Pointer { id: 0, target }, 0.0)
  spec grabbed = bench
  for move in moves {
    invariant bench.history.adjustment?.before == grabbed.scene().experiment
      and bench.history.adjustment?.control == target.control(grabbed.instant.stage)
      and bench.scene().origin == grabbed.scene().origin
      and bench.scene().tags == grabbed.scene().tags
      and identical(bench.history.steps, grabbed.history.steps)
      and identical(bench.drags.grip, grabbed.drags.grip)
      and bench.drags.thermostat == grabbed.drags.thermostat

    follow(edit bench, target, move)
  }

  bench.end_drag(:escape)
  spec canceled = bench
  for move in later_moves {
    invariant identical(bench, canceled)

    follow(edit bench, target, move)
  }

  bench
}

fn follow(edit bench: Workbench, target: Target, move: Move) {
  if target == :thermostat {
    bench.set_temperature(move.celsius)
  } else {
    bench.drag(0, move.energy)
  }
}

// What one of several fingers does.
pub type Stroke =
  | land(Pointer, energy: F64)
  | slide(finger: Int, energy: F64)
  | heat(Celsius)
  | lift(Pointer)
  | seek(Instant)

// However many fingers come and go, and whatever they do, an interruption leaves no trace of any.
// Each stroke is paired with a finger that stays down through it.
pub fn after_interrupted_touch(
  take bench: Workbench,
  first: Target,
  strokes: [(Stroke, Int)],
  last: Target,
) -> Workbench {
  require not bench.drags.touch.is_under_way()
  require bench.scene().allows(first.control(bench.instant.stage))

  claim result.scene() == old bench.scene()
  claim result.history.can_undo() == old bench.history.can_undo()
    and result.history.can_redo() == old bench.history.can_redo()

  var staying = 0
  bench.grab(Pointer { id: staying, target: first }, 0.0)
  spec landed = bench
  for (stroke, wanted) in strokes {
    invariant bench.drags.touch.has(staying)
      and identical(bench.drags.touch.before, landed.drags.touch.before)

    if bench.drags.touch.has(wanted) { staying = wanted }
    perform_beside(edit bench, stroke, staying)
  }

  bench.end_drag(:interruption(Pointer { id: staying, target: last }))
  bench
}

fn perform_beside(edit bench: Workbench, stroke: Stroke, staying: Int) {
  proved require bench.drags.touch.has(staying)

  claim bench.drags.touch.has(staying)
    and identical(bench.drags.touch.before, old bench.drags.touch.before)

  match stroke {
    :land(pointer, _) | :lift(pointer) if pointer.id == staying => return
    :land(pointer, energy) => bench.grab(pointer, energy)
    :slide(finger, energy) => bench.drag(finger, energy)
    :heat(celsius) => bench.set_temperature(celsius)
    :lift(pointer) => bench.end_drag(:lift(pointer))
    :seek(moment) => bench.set_instant(moment)
  }
}
