// Proofs about whole drags on the workbench. The page calls nothing here.
import ./adjustment { Control }
import ./instant { Instant }
import ./kinetics { Celsius }
import ./landscape { Handle }
import ./workbench { Workbench }

must only panic explicitly

// Where a pointer has got to, if it's on the thermostat and if it's on a handle.
pub data Move { celsius: Celsius, energy: F64 }

// However far a drag had got, and wherever the pointer goes afterward, Escape leaves no trace of
// it.
pub fn after_canceled_drag(
  take bench: Workbench,
  control: Control,
  moves: [Move],
  later_moves: [Move],
) -> Workbench {
  require bench.thermostat == :free, bench.scene().allows(control), control is not :swap(_)
  require if control is :temperature(stage) { stage == bench.instant.stage }

  claim result.scene() == old bench.scene()
  claim result.history.can_undo() == old bench.history.can_undo()
    and result.history.can_redo() == old bench.history.can_redo()

  if control is :handle(handle) { bench.grab(handle, 0, 0.0) } else { bench.grab_thermostat(0) }
  spec grabbed = bench
  for move in moves {
    invariant bench.history.adjustment?.before == grabbed.scene().experiment
      and bench.history.adjustment?.control == control
      and bench.scene().origin == grabbed.scene().origin
      and bench.scene().tags == grabbed.scene().tags
      and identical(bench.history.steps, grabbed.history.steps)
      and identical(bench.grip, grabbed.grip)
      and bench.thermostat == grabbed.thermostat

    follow(edit bench, control, move)
  }

  bench.cancel_drag()
  spec canceled = bench
  for move in later_moves {
    invariant identical(bench, canceled)

    follow(edit bench, control, move)
  }

  bench
}

fn follow(edit bench: Workbench, control: Control, move: Move) {
  if control is :temperature(_) {
    bench.set_temperature(move.celsius)
  } else {
    bench.drag(0, move.energy)
  }
}

// What one of several fingers does. A handle of none stands for the thermostat.
pub type Stroke =
  | land(finger: Int, Handle?, energy: F64)
  | slide(finger: Int, energy: F64)
  | heat(Celsius)
  | lift(finger: Int, is_on_thermostat: Bool)
  | seek(Instant)

// However many fingers come and go, and whatever they do, an interruption leaves no trace of any.
// Each stroke is paired with a finger that stays down through it.
pub fn after_interrupted_touch(
  take bench: Workbench,
  first: Handle?,
  strokes: [(Stroke, Int)],
  is_on_thermostat: Bool,
) -> Workbench {
  require not bench.touch.is_under_way()
  require bench.scene()
    .allows(first.map(it => Control.handle(it)) else :temperature(bench.instant.stage))

  claim result.scene() == old bench.scene()
  claim result.history.can_undo() == old bench.history.can_undo()
    and result.history.can_redo() == old bench.history.can_redo()

  var staying = 0
  if first is some(handle) {
    bench.grab(handle, staying, 0.0)
  } else {
    bench.grab_thermostat(staying)
  }

  spec landed = bench
  for (stroke, wanted) in strokes {
    invariant bench.touch.has(staying) and identical(bench.touch.before, landed.touch.before)

    if bench.touch.has(wanted) { staying = wanted }
    perform_beside(edit bench, stroke, staying)
  }

  if is_on_thermostat { bench.lose_thermostat(staying) } else { bench.lose(staying) }
  bench
}

fn perform_beside(edit bench: Workbench, stroke: Stroke, staying: Int) {
  proved require bench.touch.has(staying)

  claim bench.touch.has(staying) and identical(bench.touch.before, old bench.touch.before)

  match stroke {
    :land(finger, _, _) | :lift(finger, _) if finger == staying => return
    :land(finger, some(handle), energy) => bench.grab(handle, finger, energy)
    :land(finger, none, _) => bench.grab_thermostat(finger)
    :slide(finger, energy) => bench.drag(finger, energy)
    :heat(celsius) => bench.set_temperature(celsius)
    :lift(finger, true) => bench.let_go_of_thermostat(finger)
    :lift(finger, false) => bench.let_go(finger)
    :seek(moment) => bench.set_instant(moment)
  }
}
