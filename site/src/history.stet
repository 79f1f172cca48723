// The scene that's on show, with its latest adjustment, and the scenes that Undo and Redo reach.
import extra/undo
import ./adjustment { Adjustment, Control }
import ./experiment { Experiment }
import ./kinetics { Celsius }
import ./landscape { Handle, Pair, differ_only_at, differ_only_in_pair }
import ./procedure { differ_only_in_heat }
import ./scene { Scene }

must only panic explicitly

pub type History {
  pub readonly scene: Scene,
  // This stays after it's over. It only becomes a step once something else happens, as it may yet
  // go on.
  pub readonly adjustment: Adjustment? = none,
  pub readonly steps: undo.History<Scene>,
}
  // The experiment that an adjustment saved is never out of date, so going back to it can't undo
  // what another control did.
  claim if @adjustment is some(latest) {
    differ_only_in(latest.control, latest.before, @scene.experiment)
  }
  claim if @adjustment is some(latest) { @scene.allows(latest.control) }
  claim @steps.max_steps > 0

// Whether two experiments are the same, but for one control.
pub spec fn differ_only_in(control: Control, one: Experiment, other: Experiment) -> Bool {
  match control {
    :handle(handle) =>
      one.procedure == other.procedure and differ_only_at(handle, one.landscape, other.landscape)
    :temperature(stage) => one.landscape == other.landscape
      and differ_only_in_heat(stage, one.procedure, other.procedure)
    :swap(pair) =>
      one.procedure == other.procedure and differ_only_in_pair(pair, one.landscape, other.landscape)
  }
}

pub fn History.new(take first: Scene) -> History {
  History { scene: first, steps: undo.History<Scene>.new() }
}

pub fn History.has_adjusted(self) -> Bool {
  @adjustment is some(latest) and latest.before != @scene.experiment
}

pub fn History.is_heating(self) -> Bool { @adjustment?.control is some(:temperature(_)) }

pub fn History.can_undo(self) -> Bool { @has_adjusted() or @steps.can_undo() }

pub fn History.can_redo(self) -> Bool { not @has_adjusted() and @steps.can_redo() }

pub fn History.undo(edit self) {
  @finish_adjustment()
  @steps.undo(edit @scene)
}

pub fn History.redo(edit self) {
  @finish_adjustment()
  @steps.redo(edit @scene)
}

// Goes on to another scene, as one step.
pub fn History.load(edit self, take next: Scene) {
  @finish_adjustment()
  if next == @scene { return }
  @steps.record(@scene)
  @scene = next
}

pub fn History.begin_adjustment(edit self, control: Control) {
  proved require @scene.allows(control)

  @finish_adjustment()
  @adjustment = Adjustment { control, before: @scene.experiment }
}

pub fn History.finish_adjustment(edit self) {
  if @adjustment is some(latest) and @has_adjusted() {
    @steps.record(@scene.with_experiment(latest.before))
  }

  @adjustment = none
}

// This leaves no step for Undo or Redo.
pub fn History.take_back_adjustment(edit self) {
  if @adjustment is some(latest) { @scene = @scene.with_experiment(latest.before) }
  @adjustment = none
}

// Carries on with this control's adjustment, or else begins one. Returns what it began with.
fn History.resume(edit self, control: Control) -> Experiment {
  proved require @scene.allows(control)

  if @adjustment?.control != control { @begin_adjustment(control) }
  @adjustment?.before else @scene.experiment
}

pub fn History.pull(edit self, handle: Handle, wanted: Int) {
  proved require @scene.allows(:handle(handle))

  // Going by the heights from before lets a catalyst that was squeezed out on the way come back.
  before = @resume(:handle(handle))
  @scene = @scene.with_experiment(before.moved(handle, wanted))
  overshoot = wanted.saturating_sub(@scene.experiment.landscape.height(handle))
  @adjustment = Adjustment { control: :handle(handle), before, overshoot }
}

pub fn History.heat(edit self, stage: Int, celsius: Celsius) {
  proved require @scene.allows(:temperature(stage)) and @scene.experiment.procedure.has(stage)

  _ = @resume(:temperature(stage))
  @scene.heat(stage, celsius)
}

// A swap that comes to nothing is still an adjustment, so that the page can say why.
pub fn History.swap(edit self, pair: Pair) {
  proved require @scene.allows(:swap(pair))

  @begin_adjustment(:swap(pair))
  @scene.swap(pair)
}
