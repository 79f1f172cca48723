// The page's workbench, and what follows from it. The rules for changing it are in workbench.stet.
import ./adjustment { Adjustment, Control }
import ./challenges { Challenge }
import ./drags { DragEnd, Pointer }
import ./examples { Example }
import ./experiment { Experiment, Run }
import ./instant { Instant }
import ./kinetics { Celsius }
import ./landscape { Handle, Pair }
import ./procedure { Edit }
import ./timeline { Timeline }
import ./workbench { Workbench }

var state = Workbench(Example.race.experiment())

live scene = @state.scene()

pub live origin = @scene.origin
pub live experiment = @scene.experiment
pub live procedure = @experiment.procedure
pub live instant = @state.instant
pub live shown_stage = @instant.stage
pub live thermostat_stage = @state.thermostat_stage()
pub live own_experiment = @state.own_scene().experiment
pub live challenge: Challenge? = @scene.challenge()
pub live adjustment: Adjustment? = @state.history.adjustment
pub live held: Handle? = @state.drags.held()
pub live is_at_rest = @state.is_at_rest()
pub live can_undo = @state.history.can_undo()
pub live can_redo = @state.history.can_redo()

// What the molecules meet in the stage that holds the moment.
pub live setup = @experiment.setup(@shown_stage)

pub live run = Run(@experiment)
pub live uncatalyzed = Run(@experiment.without_catalysts())
pub live timeline = Timeline.covering(@run, @uncatalyzed)

// This goes by the challenge alone, so that a view which asks isn't drawn again at each move.
pub fn allows(control: Control) -> Bool {
  challenges.allows(challenges.tools_in(@challenge), control)
}

pub fn start_from(opened: Experiment) { @state = Workbench(opened) }
pub fn open_example(example: Example) { @state.open_example(example) }
pub fn open_challenge(challenge: Challenge) { @state.open_challenge(challenge) }
pub fn leave_challenges() { @state.leave_challenges() }
pub fn set_instant(instant: Instant) { @state.set_instant(instant) }
pub fn revise(change: Edit) { @state.revise(change) }
pub fn swap(pair: Pair) { @state.swap(pair) }
pub fn undo() { @state.undo() }
pub fn redo() { @state.redo() }
pub fn set_temperature(celsius: Celsius) { @state.set_temperature(celsius) }
pub fn pull(handle: Handle, wanted: Int) { @state.pull(handle, wanted) }
pub fn grab(pointer: Pointer, energy: F64 = 0.0) { @state.grab(pointer, energy) }
pub fn drag(pointer: Int, energy: F64) { @state.drag(pointer, energy) }
pub fn end_drag(how: DragEnd) { @state.end_drag(how) }
