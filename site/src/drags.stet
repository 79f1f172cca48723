// What the pointers are doing to the handles and the thermostat. `Drags.end` says all that a lift,
// Escape, an interruption and another edit each do to them.
import ./adjustment { Control }
import ./history { History }
import ./landscape { Handle }
import ./procedure { most_stages }
import ./scene { Scene }
import ./tags { Tags }
import ./touch { Touch }

must only panic explicitly

pub type Target = handle(Handle) | thermostat

pub data Pointer { id: Int, target: Target }

pub fn on_handle(handle: Handle, id: Int) -> Pointer { Pointer { id, target: :handle(handle) } }

pub fn on_thermostat(id: Int) -> Pointer { Pointer { id, target: :thermostat } }

pub type DragEnd = lift(Pointer) | escape | interruption(Pointer) | other_edit

// The pointer that's dragging a handle, and how far above the handle's height it took hold.
pub data Grip { pointer: Int, handle: Handle, offset: F64 }

// The browser moves the thermostat's slider itself, and goes on doing so after a drag is canceled.
pub type Thermostat = free | held(stage: Int) | canceled

pub type Drags {
  pub readonly grip: Grip? = none,
  pub readonly thermostat: Thermostat = :free,
  // Every pointer that's down, and the history from before the first of them.
  pub readonly touch: Touch<History> = Touch<History>(),
}
  // So a handle's drag can always be interrupted.
  claim if @grip is some(hold) { @touch.has(hold.pointer) }

pub fn Drags.new() -> Drags { Drags {} }

// Each pointer that lands begins an adjustment of its own, and takes over from any on a handle. The
// stage is the one on show.
pub fn Drags.begin(edit self, pointer: Pointer, energy: F64, stage: Int, edit history: History) {
  control = pointer.target.control(stage)
  if not history.scene.allows(control) { return }
  @grip = none
  history.finish_adjustment()
  @touch.land(pointer.id, history)
  history.begin_adjustment(control)
  match pointer.target {
    :handle(handle) => {
      height = history.scene.experiment.landscape.height(handle)
      @grip = Grip { pointer: pointer.id, handle, offset: energy - F64(height) }
    }
    :thermostat => @thermostat = :held(stage)
  }
}

pub fn Drags.end(edit self, how: DragEnd, edit history: History) {
  match how {
    // Nothing goes back. The touch goes on while any other pointer is down.
    :lift(pointer) => {
      if @grip?.pointer == pointer.id { @grip = none }
      @touch.lift(pointer.id)
      if pointer.target == :thermostat { @thermostat = :free }
    }

    // The latest drag goes back, and no pointer that's down moves anything more.
    :escape => {
      if @is_adjusting(history) { history.take_back_adjustment() }
      @grip = none
      if @thermostat is :held(_) { @thermostat = :canceled }
    }

    // The whole touch goes back. If another edit has cut in, only the heat since then does.
    :interruption(pointer) => {
      if @touch.lose(pointer.id) is some(before) {
        history = before
        @grip = none
      } else if pointer.target == :thermostat and history.is_heating() {
        history.take_back_adjustment()
      }

      if pointer.target == :thermostat { @thermostat = :free }
    }

    // Nothing goes back, and the touch is forgotten, so that no interruption can take back that
    // edit. A drag of the thermostat goes on.
    :other_edit => {
      @grip = none
      @touch = Touch<History>()
    }
  }
}

// A change of temperature takes over from a handle. It isn't another edit, since it may come from a
// pointer in the same touch.
pub fn Drags.give_way_to_heat(edit self) { @grip = none }

// A drag of the thermostat keeps to its stage in a new scene, and is canceled if that's gone.
pub fn Drags.carry(edit self, before: Tags, scene: Scene) {
  proved require if @thermostat is :held(stage) { 0 <= stage < most_stages }

  :held(held) = @thermostat else return
  stage = scene.tags.renumbered(held, before)
  @thermostat = if scene.experiment.procedure.has(stage) { :held(stage) } else { :canceled }
}

pub fn Target.control(self, stage: Int) -> Control {
  if self is :handle(handle) { :handle(handle) } else { :temperature(stage) }
}

pub fn Drags.held(self) -> Handle? { @grip?.handle }

// Whether the latest adjustment is a drag that's still under way.
pub fn Drags.is_adjusting(self, history: History) -> Bool {
  @grip is not none or (@thermostat is :held(_) and history.is_heating())
}

// Whether two scenes are the same, but for heights and temperatures.
pub spec fn differ_only_by_drags(one: Scene, other: Scene) -> Bool {
  (x, y) = (one.experiment.procedure, other.experiment.procedure)
  one.origin == other.origin
    and one.tags == other.tags
    and x.start == y.start
    and x.size() == y.size()
    and every stage in 0..x.size() {
      x.length(stage) == y.length(stage)
        and x.conditions(stage).has_catalysts == y.conditions(stage).has_catalysts
    }
}
