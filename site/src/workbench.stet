// The setup that's on show, with the change that's being made to it and its history. It's one value
// with no vars, so that its rules can be proved.
import extra/undo { History }
import ./adjustment { Adjustment, Control }
import ./challenges { Challenge }
import ./examples { Example }
import ./kinetics { Celsius, Setup }
import ./landscape { Handle }

// What a setup began as.
pub type Origin = example(Example) | link | challenge(Challenge)

pub data Scene { origin: Origin, setup: Setup }

pub fn Scene.challenge(self) -> Challenge? {
  if @origin is :challenge(open) { open } else { none }
}

pub fn Scene.allows(self, control: Control) -> Bool {
  challenges.allows(challenges.tools_in(@challenge()), control)
}

// The pointer that's dragging a handle, and how far above the handle's height it took hold.
data Grip { pointer: Int, handle: Handle, offset: F64 }

pub type Workbench {
  pub readonly scene: Scene,
  // The latest adjustment. It stays after it's over, until something else happens.
  pub readonly adjustment: Adjustment? = none,
  grip: Grip? = none,
  // The latest adjustment only joins the history once something else happens, as it may yet go on.
  history: History<Scene>,
  // The latest scene that wasn't a challenge, as it was when it was left.
  explored: Scene,
}

// For a setup that the page is opened with, which leaves nothing to undo.
pub fn Workbench.new(setup: Setup) -> Workbench {
  example = Example.all.first_where(example => example.setup() == setup)
  scene = Scene { origin: example.map(found => Origin.example(found)) else :link, setup }
  Workbench { scene, history: History<Scene>.new(), explored: scene }
}

pub fn Workbench.held(self) -> Handle? { @grip?.handle }

fn Workbench.has_adjusted(self) -> Bool {
  @adjustment is some(latest) and latest.before != @scene.setup
}

pub fn Workbench.can_undo(self) -> Bool { @has_adjusted() or @history.can_undo() }

pub fn Workbench.can_redo(self) -> Bool { not @has_adjusted() and @history.can_redo() }

fn Workbench.finish_adjustment(edit self) {
  if @adjustment is some(latest) and @has_adjusted() {
    @history.record(Scene { ..@scene, setup: latest.before })
  }

  @grip = none
  @adjustment = none
}

pub fn Workbench.undo(edit self) {
  @finish_adjustment()
  @history.undo(edit @scene)
}

pub fn Workbench.redo(edit self) {
  @finish_adjustment()
  @history.redo(edit @scene)
}

pub fn Workbench.open_example(edit self, example: Example) {
  @load(Scene { origin: :example(example), setup: example.setup() })
}

pub fn Workbench.open_challenge(edit self, challenge: Challenge) {
  @load(Scene { origin: :challenge(challenge), setup: challenge.start() })
}

pub fn Workbench.leave_challenges(edit self) { @load(copy @explored) }

fn Workbench.load(edit self, take next: Scene) {
  @finish_adjustment()
  if @scene.challenge() is none { @explored = @scene }
  if next != @scene { @history.record(replace(edit @scene, next)) }
}

pub fn Workbench.begin(edit self, control: Control) {
  if not @scene.allows(control) { return }
  @finish_adjustment()
  @adjustment = Adjustment { control, before: @scene.setup }
}

// Carries on with this control's adjustment, or else begins one. Returns the setup from before it.
fn Workbench.resume(edit self, control: Control) -> Setup {
  if @adjustment?.control != control { @begin(control) }
  @adjustment?.before else @scene.setup
}

pub fn Workbench.set_temperature(edit self, celsius: Celsius) {
  if not @scene.allows(:temperature) { return }
  _ = @resume(:temperature)
  @scene.setup.celsius = celsius
}

pub fn Workbench.pull(edit self, handle: Handle, wanted: Int) {
  if not @scene.allows(:handle(handle)) { return }

  // Going by the setup from before lets a catalyst that was squeezed out on the way come back.
  before = @resume(:handle(handle))
  @scene.setup = before.moved(handle, wanted)
  overshoot = wanted - @scene.setup.landscape.height(handle)
  @adjustment = Adjustment { control: :handle(handle), before, overshoot }
}

// The energy says how high the pointer is. Only its changes matter, so it may have any zero.
pub fn Workbench.grab(edit self, handle: Handle, pointer: Int, energy: F64) {
  if not @scene.allows(:handle(handle)) { return }
  @begin(:handle(handle))
  @grip = Grip { pointer, handle, offset: energy - F64(@scene.setup.landscape.height(handle)) }
}

pub fn Workbench.drag(edit self, pointer: Int, energy: F64) {
  hold = @grip else return
  if hold.pointer == pointer {
    @pull(hold.handle, (energy - hold.offset).round().to_int_clamped())
  }
}

pub fn Workbench.let_go(edit self, pointer: Int) {
  if @grip?.pointer == pointer { @grip = none }
}

// Puts back whatever is being dragged.
pub fn Workbench.cancel_drag(edit self) {
  if @grip is none { return }
  @scene.setup = @adjustment?.before else @scene.setup
  @grip = none
  @adjustment = none
}

pub fn Workbench.lose(edit self, pointer: Int) {
  if @grip?.pointer == pointer { @cancel_drag() }
}
