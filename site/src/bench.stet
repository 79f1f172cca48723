// The page's workbench, and what follows from it. The rules for changing it are in workbench.stet.
import ./adjustment { Adjustment, Control }
import ./challenges { Challenge }
import ./examples { Example }
import ./experiment { Experiment, Run }
import ./instant { Instant }
import ./kinetics { Celsius, Setup }
import ./landscape { Handle }
import ./timeline { Timeline }
import ./workbench { Workbench }

var state = Workbench(Example.race.setup())

live scene = @state.scene

pub live origin = @scene.origin
pub live setup = @scene.setup
pub live instant = @state.instant
pub live own_setup = @state.own_scene().setup
pub live challenge: Challenge? = @scene.challenge()
pub live adjustment: Adjustment? = @state.adjustment
pub live held: Handle? = @state.held()
pub live is_dragging = @state.is_dragging()
pub live can_undo = @state.can_undo()
pub live can_redo = @state.can_redo()

pub live run = Run(Experiment.plain(@setup))
pub live procedure = @run.experiment.procedure
pub live uncatalyzed = Run(@run.experiment.without_catalysts())
pub live timeline = Timeline.covering(@run, @uncatalyzed)

// This goes by the challenge alone, so that a view which asks isn't drawn again at each move.
pub fn allows(control: Control) -> Bool {
  challenges.allows(challenges.tools_in(@challenge), control)
}

pub fn start_from(setup: Setup) { @state = Workbench(setup) }
pub fn open_example(example: Example) { @state.open_example(example) }
pub fn open_challenge(challenge: Challenge) { @state.open_challenge(challenge) }
pub fn leave_challenges() { @state.leave_challenges() }
pub fn set_instant(instant: Instant) { @state.set_instant(instant.within(@procedure)) }
pub fn undo() { @state.undo() }
pub fn redo() { @state.redo() }
pub fn grab_thermostat() { @state.grab_thermostat() }
pub fn let_go_of_thermostat() { @state.let_go_of_thermostat() }
pub fn set_temperature(celsius: Celsius) { @state.set_temperature(celsius) }
pub fn pull(handle: Handle, wanted: Int) { @state.pull(handle, wanted) }
pub fn grab(handle: Handle, pointer: Int, energy: F64) { @state.grab(handle, pointer, energy) }
pub fn drag(pointer: Int, energy: F64) { @state.drag(pointer, energy) }
pub fn let_go(pointer: Int) { @state.let_go(pointer) }
pub fn cancel_drag() { @state.cancel_drag() }
pub fn lose(pointer: Int) { @state.lose(pointer) }
pub fn lose_thermostat() { @state.lose_thermostat() }
