// All that the page's controls change: the history with its scene, the drags, and the moment. It's
// one value with no vars, so that its rules can be proved. Those that take several steps to state
// are in drag_proofs.stet and history_proofs.stet.
import ./adjustment { Control }
import ./challenges { Challenge }
import ./drags { DragEnd, Drags, Pointer, differ_only_by_drags }
import ./examples { Example }
import ./experiment { Experiment }
import ./history { History, differ_only_in }
import ./instant { Instant, very_end, very_start }
import ./kinetics { Celsius, Step }
import ./landscape { Handle, Pair, Product }
import ./procedure { Edit }
import ./scene { Scene }
import ./verdict { ending }

must only panic explicitly

pub type Workbench {
  pub readonly history: History,
  pub readonly drags: Drags = Drags(),
  // This is a time and not a place on the axis, so "after an hour" stays so when the axis grows.
  pub readonly instant: Instant = very_start,
  // The latest scene that wasn't a challenge, as it was when it was left, and the moment then.
  explored: Scene,
  explored_instant: Instant = very_start,
}
  claim @instant.is_in(@scene().experiment.procedure)
  claim @explored.challenge() is none
  claim @explored_instant.is_in(@explored.experiment.procedure)

  // The drags agree with the history, and an interruption takes back only heights and temperatures.
  claim if @drags.held() is some(handle) { @history.adjustment?.control == Control.handle(handle) }
  claim if @drags.thermostat is :held(stage) { @scene().experiment.procedure.has(stage) }
  claim if @drags.touch.before is some(kept) { differ_only_by_drags(kept.scene, @scene()) }

  // However a challenge is entered, and whatever is done in it, the person's own scene and moment
  // are kept.
  claim every pub method {
    @scene().challenge() is none
      or (@own_scene() == old @own_scene() and identical(@own_instant(), old @own_instant()))
  }

  // So the time is no part of Undo. The moment keeps to its stage, and only moves if it's cut off.
  claim every pub method except [set_instant, leave_challenges, revise] {
    identical(@instant, @scene().carry(old @instant, old @scene().tags))
  }

  claim every pub method except [
    set_instant,
    leave_challenges,
    revise,
    undo,
    redo,
    open_example,
    open_challenge,
  ] { identical(@instant, old @instant) }

  // Only these change the scene, and each has claims that say how. For end_drag, they're in
  // drag_proofs.stet.
  claim every pub method except [
    pull,
    drag,
    set_temperature,
    swap,
    revise,
    end_drag,
    undo,
    redo,
    open_example,
    open_challenge,
    leave_challenges,
  ] { @scene() == old @scene() }

pub spec fn is_on_a_hill(handle: Handle?) -> Bool { handle is some(:hill(_) | :catalyst(_)) }

pub spec fn end_alike(one: Scene, other: Scene) -> Bool {
  ending(one.experiment.last_setup()) == ending(other.experiment.last_setup())
}

// Whether each product forms from R at exactly the same rate in both, in every stage.
spec fn form_as_fast(one: Experiment, other: Experiment) -> Bool {
  one.procedure.size() == other.procedure.size() and every stage in 0..one.procedure.size() {
    every product: Product {
      identical(
        one.setup(stage).rate(Step { product, direction: :forward }),
        other.setup(stage).rate(Step { product, direction: :forward }),
      )
    }
  }
}

// For an experiment that the page is opened with, which leaves nothing to undo.
pub fn Workbench.new(opened: Experiment) -> Workbench {
  scene = Scene(opened)
  Workbench { history: History(scene), explored: scene }
}

pub fn Workbench.scene(self) -> read Scene { @history.scene }

// What Explore shows, or would show if the challenge were left.
pub fn Workbench.own_scene(self) -> Scene {
  if @scene().challenge() is none { @scene() } else { @explored }
}

fn Workbench.own_instant(self) -> Instant {
  if @scene().challenge() is none { @instant } else { @explored_instant }
}

pub fn Workbench.set_instant(edit self, wanted: Instant) {
  claim identical(self, Workbench {
    ..old self,
    instant: wanted.within(@scene().experiment.procedure),
  })

  @instant = wanted.within(@scene().experiment.procedure)
}

// Every change to another scene comes through here. The moment, and a drag of the thermostat, keep
// to their stages.
fn Workbench.leave_scene(edit self, change: fn(edit History)) {
  (@explored, @explored_instant) = (@own_scene(), @own_instant())
  @drags.end(:other_edit, edit @history)
  before = copy @history.scene.tags
  change(edit @history)
  @drags.carry(before, @history.scene)
  @instant = @history.scene.carry(@instant, before)
}

pub fn Workbench.undo(edit self) {
  claim if old @history.has_adjusted() and old @history.adjustment is some(latest) {
    @scene() == (old @scene()).with_experiment(latest.before)
      and if latest.control is :handle(handle) and is_on_a_hill(handle) {
        end_alike(old @scene(), @scene())
      }
  }

  claim if not old @history.can_undo() { @scene() == old @scene() }

  @leave_scene(it => it.undo())
}

pub fn Workbench.redo(edit self) {
  claim if not old @history.can_redo() { @scene() == old @scene() }

  @leave_scene(it => it.redo())
}

pub fn Workbench.open_example(edit self, example: Example) {
  claim @scene().experiment == example.experiment() and @scene().challenge() is none

  @load(@scene().with_example(example))
}

pub fn Workbench.open_challenge(edit self, challenge: Challenge) {
  claim @scene().experiment == Experiment.plain(challenge.start())
    and @scene().challenge() == challenge

  @load(@scene().with_challenge(challenge))
}

pub fn Workbench.leave_challenges(edit self) {
  claim @scene() == old @own_scene() and @scene().challenge() is none
  claim identical(@instant, old @own_instant())

  @load(@own_scene())
  @instant = @explored_instant
}

pub fn Workbench.revise(edit self, change: Edit) {
  spec before = old @scene().experiment
  spec is_allowed = old @scene().challenge() is none and before.procedure.allows(change)
  claim if is_allowed {
    @scene().experiment == Experiment { ..before, procedure: before.procedure.edited(change) }
  } else {
    identical(self, old self)
  }

  // A new stage is chosen. Otherwise the moment keeps to its stage, whose number may change.
  spec was = old @instant
  claim if is_allowed {
    match change {
      :add => @instant.elapsed is :equilibrium
      :remove(stage) if stage == was.stage => @instant.elapsed is :equilibrium
      :remove(stage) if stage < was.stage =>
        identical(@instant.elapsed, was.elapsed) and @instant.stage == was.stage - 1
      :set_length(_, _) => identical(@instant, was.within(@scene().experiment.procedure))
      else => identical(@instant, was)
    }
  }

  @load(@scene().revised(change) else return)
  if change == :add { @set_instant(very_end) }
}

fn Workbench.load(edit self, take next: Scene) { @leave_scene(it => it.load(next)) }

// The thermostat goes with the moment, but a drag stays with the stage where it began.
pub fn Workbench.thermostat_stage(self) -> Int {
  if @drags.thermostat is :held(stage) { stage } else { @instant.stage }
}

pub fn Workbench.set_temperature(edit self, celsius: Celsius) {
  spec heated = if old @drags.thermostat is :held(held) { held } else { old @instant.stage }
  claim differ_only_in(:temperature(heated), old @scene().experiment, @scene().experiment)
  claim if old @drags.thermostat == :canceled {
    identical(self, old self)
  } else if old @scene().allows(:temperature(heated)) {
    @scene().experiment.procedure.conditions(heated).celsius == celsius
  }

  stage = @thermostat_stage()
  if not @scene().allows(:temperature(stage)) or @drags.thermostat == :canceled { return }
  @drags.give_way_to_heat()
  @history.heat(stage, celsius)
}

pub fn Workbench.pull(edit self, handle: Handle, wanted: Int) {
  claim if is_on_a_hill(handle) { end_alike(old @scene(), @scene()) }
  claim differ_only_in(:handle(handle), old @scene().experiment, @scene().experiment)

  // The handle goes where it's wanted, or to its limit.
  spec reach = old @scene().experiment.landscape.reach(handle)
  claim if old @scene().allows(:handle(handle)) {
    @scene().experiment.landscape.height(handle) == wanted.clamp(reach.0, reach.1)
  }

  if not @scene().allows(:handle(handle)) { return }

  // With no grip on this handle, it's a key that has cut in.
  if @drags.held() != handle { @drags.end(:other_edit, edit @history) }
  @history.pull(handle, wanted)
}

pub fn Workbench.swap(edit self, pair: Pair) {
  spec before = old @scene().experiment
  claim if old @scene().challenge() is none {
    @scene() == (old @scene()).with_experiment(Experiment {
      ..before,
      landscape: before.landscape.swapped(pair) else before.landscape,
    })
  } else {
    identical(self, old self)
  }

  claim if @scene() == old @scene() {
    @history.can_undo() == old @history.can_undo()
      and @history.can_redo() == old @history.can_redo()
  }

  claim if pair == :hills { end_alike(old @scene(), @scene()) }
  claim if pair == :valleys { form_as_fast(before, @scene().experiment) }

  if not @scene().allows(:swap(pair)) { return }
  @drags.end(:other_edit, edit @history)
  @history.swap(pair)
}

// The energy says how high the pointer is. Only its changes matter, so it may have any zero. The
// thermostat has no use for it.
pub fn Workbench.grab(edit self, pointer: Pointer, energy: F64) {
  claim if @scene().allows(pointer.target.control(@instant.stage)) {
    @drags.touch.has(pointer.id) and match pointer.target {
      :handle(handle) => @drags.held() == handle
      :thermostat => @drags.thermostat == :held(@instant.stage)
    }
  }

  @drags.begin(pointer, energy, @instant.stage, edit @history)
}

pub fn Workbench.drag(edit self, pointer: Int, energy: F64) {
  claim if is_on_a_hill(old @drags.held()) { end_alike(old @scene(), @scene()) }
  claim if old @drags.held() is some(handle) {
    differ_only_in(:handle(handle), old @scene().experiment, @scene().experiment)
  } else {
    @scene() == old @scene()
  }

  // Only the pointer that took hold moves the handle.
  claim if old @drags.grip?.pointer != pointer { @scene() == old @scene() }

  hold = @drags.grip else return
  if hold.pointer == pointer {
    @pull(hold.handle, (energy - hold.offset).round().to_int_clamped())
  }
}

pub fn Workbench.end_drag(edit self, how: DragEnd) {
  claim identical(self, Workbench { ..old self, history: @history, drags: @drags })

  @drags.end(how, edit @history)
}

// Whether every drag is over, so that no Escape or interruption can take the scene back.
pub fn Workbench.is_at_rest(self) -> Bool {
  not @drags.is_adjusting(@history) and not @drags.touch.is_under_way()
}
