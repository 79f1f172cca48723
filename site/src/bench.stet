// The setup that's on show, and the ways to change it.
import extra/undo { History }
import ./adjustment { Adjustment, Control }
import ./challenges { Challenge }
import ./examples { Example }
import ./kinetics { Celsius, Course, Setup }
import ./landscape { Handle }
import ./timeline { Timeline }

// What a setup began as.
pub type Origin = example(Example) | link | challenge(Challenge)

data Scene { origin: Origin, setup: Setup }

var scene = Scene { origin: :example(:race), setup: Example.race.setup() }

pub live origin = @scene.origin
pub live setup = @scene.setup
pub live challenge: Challenge? = if @origin is :challenge(open) { open } else { none }

pub fn allows(control: Control) -> Bool {
  challenges.allows(@challenge?.tools else :everything, control)
}

pub live course = Course(@setup)
pub live uncatalyzed = Course(Setup { ..@setup, landscape: @setup.landscape.without_catalysts() })
pub live timeline = Timeline.covering([@course, @uncatalyzed])

// The latest adjustment. It stays after it's over, until something else happens.
pub var adjustment: Adjustment? = none

// The pointer that's dragging a handle, and how far above the handle's height it took hold.
data Grip { pointer: Int, handle: Handle, offset: F64 }

var grip: Grip? = none

pub live held: Handle? = @grip?.handle

// The latest adjustment only joins the history once something else happens, as it may yet go on.
var history = History<Scene>.new()

live has_adjusted = @adjustment is some(latest) and latest.before != @setup

pub live can_undo = @has_adjusted or @history.can_undo()
pub live can_redo = not @has_adjusted and @history.can_redo()

fn finish_adjustment() {
  if @adjustment is some(latest) and @has_adjusted {
    @history.record(Scene { ..@scene, setup: latest.before })
  }

  @grip = none
  @adjustment = none
}

pub fn undo() {
  finish_adjustment()
  @history.undo(edit @scene)
}

pub fn redo() {
  finish_adjustment()
  @history.redo(edit @scene)
}

// For a setup that the page is opened with, which leaves nothing to undo.
pub fn start_from(setup: Setup) {
  example = Example.all.first_where(example => example.setup() == setup)
  @scene = Scene { origin: example.map(found => Origin.example(found)) else :link, setup }
}

// The latest scene that wasn't a challenge, as it was when it was left.
var explored = @scene

pub fn leave_challenges() { load(@explored.origin, @explored.setup) }

pub fn load(origin: Origin, setup: Setup) {
  finish_adjustment()
  if @challenge is none { @explored = @scene }
  next = Scene { origin, setup }
  if next != @scene { @history.record(replace(edit @scene, next)) }
}

pub fn begin(control: Control) {
  finish_adjustment()
  @adjustment = Adjustment { control, before: @setup }
}

// Carries on with this control's adjustment, or else begins one. Returns the setup from before it.
fn resume(control: Control) -> Setup {
  if @adjustment?.control != control { begin(control) }
  @adjustment?.before else @setup
}

pub fn set_temperature(celsius: Celsius) {
  if not allows(:temperature) { return }
  _ = resume(:temperature)
  @scene.setup.celsius = celsius
}

pub fn pull(handle: Handle, wanted: Int) {
  if not allows(:handle(handle)) { return }

  // Going by the setup from before lets a catalyst that was squeezed out on the way come back.
  before = resume(:handle(handle))
  @scene.setup = before.moved(handle, wanted)
  overshoot = wanted - @setup.landscape.height(handle)
  @adjustment = Adjustment { control: :handle(handle), before, overshoot }
}

// The energy says how high the pointer is. Only its changes matter, so it may have any zero.
pub fn grab(handle: Handle, pointer: Int, energy: F64) {
  if not allows(:handle(handle)) { return }
  begin(:handle(handle))
  @grip = Grip { pointer, handle, offset: energy - F64(@setup.landscape.height(handle)) }
}

pub fn drag(pointer: Int, energy: F64) {
  hold = @grip else return
  if hold.pointer == pointer {
    pull(hold.handle, (energy - hold.offset).round().to_int_clamped())
  }
}

pub fn let_go(pointer: Int) {
  if @grip?.pointer == pointer { @grip = none }
}

// Puts back whatever is being dragged.
pub fn cancel_drag() {
  if @grip is none { return }
  @scene.setup = @adjustment?.before else @setup
  @grip = none
  @adjustment = none
}

pub fn lose(pointer: Int) {
  if @grip?.pointer == pointer { cancel_drag() }
}
