// The experiment and the moment that are on show, with the change that's being made and the
// history. It's one value with no vars, so that its rules can be proved.
import ./adjustment { Control }
import ./challenges { Challenge }
import ./examples { Example }
import ./experiment { Experiment }
import ./history { History, differ_only_in }
import ./instant { Instant, very_end, very_start }
import ./kinetics { Celsius, Step }
import ./landscape { Handle, Pair, Product }
import ./procedure { Edit }
import ./scene { Scene }
import ./touch { Touch }
import ./verdict { ending }

must only panic explicitly

// The pointer that's dragging a handle, and how far above the handle's height it took hold.
data Grip { pointer: Int, handle: Handle, offset: F64 }

// The browser moves the thermostat's slider itself, and goes on doing so after a drag is canceled.
pub type Thermostat = free | held(stage: Int) | canceled

pub type Workbench {
  pub readonly history: History,
  // This is a time and not a place on the axis, so "after an hour" stays so when the axis grows.
  pub readonly instant: Instant = very_start,
  pub readonly grip: Grip? = none,
  pub readonly thermostat: Thermostat = :free,
  // The pointers on the handles and the thermostat. They're forgotten if another edit cuts in, so
  // that an interruption can't take that back.
  pub readonly touch: Touch<History> = Touch<History>(),
  // The latest scene that wasn't a challenge, as it was when it was left, and the moment then.
  explored: Scene,
  explored_instant: Instant = very_start,
}
  claim if @grip is some(hold) { @history.adjustment?.control == Control.handle(hold.handle) }
  claim @explored.challenge() is none
  claim @instant.is_in(@scene().experiment.procedure)
  claim @explored_instant.is_in(@explored.experiment.procedure)
  claim if @thermostat is :held(stage) { @scene().experiment.procedure.has(stage) }

  // A handle's drag can always be interrupted, and that takes back only heights and temperatures.
  claim if @grip is some(hold) { @touch.has(hold.pointer) }
  claim if @touch.before is some(kept) { differ_only_by_drags(kept.scene, @scene()) }

  // However a challenge is entered, and whatever is done in it, the person's own scene and moment
  // are kept.
  claim every pub method {
    @scene().challenge() is none
      or (@own_scene() == old @own_scene() and identical(@own_instant(), old @own_instant()))
  }

  // So the time is no part of Undo. The moment keeps to its stage, and only moves if it's cut off.
  claim every pub method except [set_instant, leave_challenges, revise] {
    identical(@instant, @scene().carry(old @instant, old @scene().tags))
  }

  claim every pub method except [
    set_instant,
    leave_challenges,
    revise,
    undo,
    redo,
    open_example,
    open_challenge,
  ] { identical(@instant, old @instant) }

  // Only these change the scene, and each has claims that say how.
  claim every pub method except [
    pull,
    drag,
    set_temperature,
    swap,
    revise,
    cancel_drag,
    lose,
    lose_thermostat,
    undo,
    redo,
    open_example,
    open_challenge,
    leave_challenges,
  ] { @scene() == old @scene() }

spec fn differ_only_by_drags(one: Scene, other: Scene) -> Bool {
  (x, y) = (one.experiment.procedure, other.experiment.procedure)
  one.origin == other.origin
    and one.tags == other.tags
    and x.start == y.start
    and x.size() == y.size()
    and every stage in 0..x.size() {
      x.length(stage) == y.length(stage)
        and x.conditions(stage).has_catalysts == y.conditions(stage).has_catalysts
    }
}

spec fn is_on_a_hill(handle: Handle?) -> Bool { handle is some(:hill(_) | :catalyst(_)) }

spec fn end_alike(one: Scene, other: Scene) -> Bool {
  ending(one.experiment.last_setup()) == ending(other.experiment.last_setup())
}

// Whether each product forms from R at exactly the same rate in both, in every stage.
spec fn form_as_fast(one: Experiment, other: Experiment) -> Bool {
  one.procedure.size() == other.procedure.size() and every stage in 0..one.procedure.size() {
    every product: Product {
      identical(
        one.setup(stage).rate(Step { product, direction: :forward }),
        other.setup(stage).rate(Step { product, direction: :forward }),
      )
    }
  }
}

// For an experiment that the page is opened with, which leaves nothing to undo.
pub fn Workbench.new(opened: Experiment) -> Workbench {
  scene = Scene(opened)
  Workbench { history: History(scene), explored: scene }
}

pub fn Workbench.scene(self) -> read Scene { @history.scene }

// What Explore shows, or would show if the challenge were left.
pub fn Workbench.own_scene(self) -> Scene {
  if @scene().challenge() is none { @scene() } else { @explored }
}

fn Workbench.own_instant(self) -> Instant {
  if @scene().challenge() is none { @instant } else { @explored_instant }
}

pub fn Workbench.set_instant(edit self, wanted: Instant) {
  claim identical(self, Workbench {
    ..old self,
    instant: wanted.within(@scene().experiment.procedure),
  })

  @instant = wanted.within(@scene().experiment.procedure)
}

pub fn Workbench.held(self) -> Handle? { @grip?.handle }

// Every change to another scene comes through here. The moment, and a drag of the thermostat, keep
// to their stages.
fn Workbench.leave_scene(edit self, change: fn(edit History)) {
  (@explored, @explored_instant) = (@own_scene(), @own_instant())
  (@grip, @touch) = (none, Touch<History>())
  before = copy @history.scene.tags
  change(edit @history)
  next = @history.scene
  if @thermostat is :held(held) {
    stage = next.tags.renumbered(held, before)
    @thermostat = if next.experiment.procedure.has(stage) { :held(stage) } else { :canceled }
  }

  @instant = next.carry(@instant, before)
}

pub fn Workbench.undo(edit self) {
  claim if old @history.has_adjusted() and old @history.adjustment is some(latest) {
    @scene() == (old @scene()).with_experiment(latest.before)
      and if latest.control is :handle(handle) and is_on_a_hill(handle) {
        end_alike(old @scene(), @scene())
      }
  }

  claim if not old @history.can_undo() { @scene() == old @scene() }

  @leave_scene(it => it.undo())
}

pub fn Workbench.redo(edit self) {
  claim if not old @history.can_redo() { @scene() == old @scene() }

  @leave_scene(it => it.redo())
}

pub fn Workbench.open_example(edit self, example: Example) {
  claim @scene().experiment == example.experiment() and @scene().challenge() is none

  @load(@scene().with_example(example))
}

pub fn Workbench.open_challenge(edit self, challenge: Challenge) {
  claim @scene().experiment == Experiment.plain(challenge.start())
    and @scene().challenge() == challenge

  @load(@scene().with_challenge(challenge))
}

pub fn Workbench.leave_challenges(edit self) {
  claim @scene() == old @own_scene() and @scene().challenge() is none
  claim identical(@instant, old @own_instant())

  @load(@own_scene())
  @instant = @explored_instant
}

pub fn Workbench.revise(edit self, change: Edit) {
  spec before = old @scene().experiment
  spec is_allowed = old @scene().challenge() is none and before.procedure.allows(change)
  claim if is_allowed {
    @scene().experiment == Experiment { ..before, procedure: before.procedure.edited(change) }
  } else {
    identical(self, old self)
  }

  // A new stage is chosen. Otherwise the moment keeps to its stage, whose number may change.
  spec was = old @instant
  claim if is_allowed {
    match change {
      :add => @instant.elapsed is :equilibrium
      :remove(stage) if stage == was.stage => @instant.elapsed is :equilibrium
      :remove(stage) if stage < was.stage =>
        identical(@instant.elapsed, was.elapsed) and @instant.stage == was.stage - 1
      :set_length(_, _) => identical(@instant, was.within(@scene().experiment.procedure))
      else => identical(@instant, was)
    }
  }

  @load(@scene().revised(change) else return)
  if change == :add { @set_instant(very_end) }
}

fn Workbench.load(edit self, take next: Scene) { @leave_scene(it => it.load(next)) }

fn Workbench.take_hold(edit self, control: Control, pointer: Int) {
  proved require @scene().allows(control)

  @grip = none
  @history.finish_adjustment()
  @touch.land(pointer, @history)
  @history.begin_adjustment(control)
}

// The thermostat goes with the moment, but a drag stays with the stage where it began.
pub fn Workbench.thermostat_stage(self) -> Int {
  if @thermostat is :held(stage) { stage } else { @instant.stage }
}

pub fn Workbench.set_temperature(edit self, celsius: Celsius) {
  spec heated = if old @thermostat is :held(held) { held } else { old @instant.stage }
  claim differ_only_in(:temperature(heated), old @scene().experiment, @scene().experiment)
  claim if old @thermostat == :canceled {
    identical(self, old self)
  } else if old @scene().allows(:temperature(heated)) {
    @scene().experiment.procedure.conditions(heated).celsius == celsius
  }

  stage = @thermostat_stage()
  if not @scene().allows(:temperature(stage)) or @thermostat == :canceled { return }
  @grip = none
  @history.heat(stage, celsius)
}

pub fn Workbench.grab_thermostat(edit self, pointer: Int) {
  claim if @scene().allows(:temperature(@instant.stage)) {
    @thermostat == :held(@instant.stage) and @touch.has(pointer)
  }

  stage = @instant.stage
  if not @scene().allows(:temperature(stage)) { return }
  @take_hold(:temperature(stage), pointer)
  @thermostat = :held(stage)
}

pub fn Workbench.let_go_of_thermostat(edit self, pointer: Int) {
  claim identical(self, Workbench { ..old self, thermostat: :free, grip: @grip, touch: @touch })

  @let_go(pointer)
  @thermostat = :free
}

pub fn Workbench.pull(edit self, handle: Handle, wanted: Int) {
  claim if is_on_a_hill(handle) { end_alike(old @scene(), @scene()) }
  claim differ_only_in(:handle(handle), old @scene().experiment, @scene().experiment)

  // The handle goes where it's wanted, or to its limit.
  spec reach = old @scene().experiment.landscape.reach(handle)
  claim if old @scene().allows(:handle(handle)) {
    @scene().experiment.landscape.height(handle) == wanted.clamp(reach.0, reach.1)
  }

  if not @scene().allows(:handle(handle)) { return }

  // With no grip on this handle, it's a key that has cut in.
  if @held() != handle { (@grip, @touch) = (none, Touch<History>()) }
  @history.pull(handle, wanted)
}

pub fn Workbench.swap(edit self, pair: Pair) {
  spec before = old @scene().experiment
  claim if old @scene().challenge() is none {
    @scene() == (old @scene()).with_experiment(Experiment {
      ..before,
      landscape: before.landscape.swapped(pair) else before.landscape,
    })
  } else {
    identical(self, old self)
  }

  claim if @scene() == old @scene() {
    @history.can_undo() == old @history.can_undo()
      and @history.can_redo() == old @history.can_redo()
  }

  claim if pair == :hills { end_alike(old @scene(), @scene()) }
  claim if pair == :valleys { form_as_fast(before, @scene().experiment) }

  if not @scene().allows(:swap(pair)) { return }
  (@grip, @touch) = (none, Touch<History>())
  @history.swap(pair)
}

// The energy says how high the pointer is. Only its changes matter, so it may have any zero.
pub fn Workbench.grab(edit self, handle: Handle, pointer: Int, energy: F64) {
  claim if @scene().allows(:handle(handle)) { @held() == handle }

  if not @scene().allows(:handle(handle)) { return }
  @take_hold(:handle(handle), pointer)
  @grip = Grip {
    pointer,
    handle,
    offset: energy - F64(@scene().experiment.landscape.height(handle)),
  }
}

pub fn Workbench.drag(edit self, pointer: Int, energy: F64) {
  claim if is_on_a_hill(old @held()) { end_alike(old @scene(), @scene()) }
  claim if old @held() is some(handle) {
    differ_only_in(:handle(handle), old @scene().experiment, @scene().experiment)
  } else {
    @scene() == old @scene()
  }

  // Only the pointer that took hold moves the handle.
  claim if old @grip?.pointer != pointer { @scene() == old @scene() }

  hold = @grip else return
  if hold.pointer == pointer {
    @pull(hold.handle, (energy - hold.offset).round().to_int_clamped())
  }
}

pub fn Workbench.let_go(edit self, pointer: Int) {
  if @grip?.pointer == pointer { @grip = none }
  @touch.lift(pointer)
}

// Whether every drag is over, so that no Escape or interruption can take the scene back.
pub fn Workbench.is_at_rest(self) -> Bool { not @is_dragging() and not @touch.is_under_way() }

// Whether the latest adjustment is a drag that's still under way.
fn Workbench.is_dragging(self) -> Bool {
  @grip is not none or (@thermostat is :held(_) and @history.is_heating())
}

// Puts back whatever is being dragged.
pub fn Workbench.cancel_drag(edit self) {
  claim if is_on_a_hill(old @held()) { end_alike(old @scene(), @scene()) }
  claim if old @is_dragging() {
    @scene().experiment == old @history.adjustment?.before
  } else {
    @scene() == old @scene()
  }

  claim if old @held() is none and old @thermostat is not :held(_) { identical(self, old self) }

  if @is_dragging() { @put_back() }
  if @thermostat is :held(_) { @thermostat = :canceled }
}

// Puts back all that any pointer has done since this one's touch began.
pub fn Workbench.lose(edit self, pointer: Int) {
  claim if is_on_a_hill(old @held())
      and old @touch.before?.scene.experiment == old @history.adjustment?.before {
    end_alike(old @scene(), @scene())
  }

  claim if old @touch.has(pointer) {
    @scene() == old @touch.before?.scene and @held() is none
  } else {
    identical(self, old self)
  }

  @history = @touch.lose(pointer) else return
  @grip = none
}

// A drag of the thermostat outlasts an edit that cuts into its touch. Then only what came after
// that is put back.
pub fn Workbench.lose_thermostat(edit self, pointer: Int) {
  claim if old @touch.has(pointer) {
    @scene() == old @touch.before?.scene
  } else if old @history.adjustment is some(latest) and latest.control is :temperature(_) {
    @scene() == (old @scene()).with_experiment(latest.before)
  } else {
    @scene() == old @scene()
  }

  if @history.is_heating() { @put_back() }
  @lose(pointer)
  @thermostat = :free
}

fn Workbench.put_back(edit self) {
  @grip = none
  @history.take_back_adjustment()
}
