// The setup that's on show, and the ways to change it.
import ./adjustment { Adjustment, Control }
import ./examples { Example }
import ./kinetics { Celsius, Course, Setup }
import ./landscape { Handle }
import ./timeline { Timeline }

// The example that the setup began as.
pub var origin = Example.race
pub var setup = Example.race.setup()

pub live course = Course(@setup)
pub live uncatalyzed = Course(Setup { ..@setup, landscape: @setup.landscape.without_catalysts() })
pub live timeline = Timeline.covering([@course, @uncatalyzed])

// The latest adjustment. It stays after it's over, until something else happens.
pub var adjustment: Adjustment? = none

// The pointer that's dragging a handle, and how far above the handle's height it took hold.
data Grip { pointer: Int, handle: Handle, offset: F64 }

var grip: Grip? = none

pub live held: Handle? = @grip?.handle

pub fn load(example: Example) {
  @grip = none
  @adjustment = none
  @origin = example
  @setup = example.setup()
}

pub fn begin(control: Control) {
  @grip = none
  @adjustment = Adjustment { control, before: @setup }
}

// Carries on with this control's adjustment, or else begins one. Returns the setup from before it.
fn resume(control: Control) -> Setup {
  if @adjustment?.control != control { begin(control) }
  @adjustment?.before else @setup
}

pub fn set_temperature(celsius: Celsius) {
  _ = resume(:temperature)
  @setup.celsius = celsius
}

pub fn pull(handle: Handle, wanted: Int) {
  // Going by the setup from before lets a catalyst that was squeezed out on the way come back.
  before = resume(:handle(handle))
  @setup = before.moved(handle, wanted)
  overshoot = wanted - @setup.landscape.height(handle)
  @adjustment = Adjustment { control: :handle(handle), before, overshoot }
}

// The energy is that of the place where the pointer is.
pub fn grab(handle: Handle, pointer: Int, energy: F64) {
  begin(:handle(handle))
  @grip = Grip { pointer, handle, offset: energy - F64(@setup.landscape.height(handle)) }
}

pub fn drag(pointer: Int, energy: F64) {
  hold = @grip else return
  if hold.pointer == pointer {
    pull(hold.handle, (energy - hold.offset).round().to_int_clamped())
  }
}

pub fn let_go(pointer: Int) {
  if @grip?.pointer == pointer { @grip = none }
}

// Puts back whatever is being dragged.
pub fn cancel_drag() {
  if @grip is none { return }
  @setup = @adjustment?.before else @setup
  @grip = none
  @adjustment = none
}

pub fn lose(pointer: Int) {
  if @grip?.pointer == pointer { cancel_drag() }
}
