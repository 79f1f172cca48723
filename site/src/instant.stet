// A moment in a run.
import ./experiment { Run }
import ./figures { duration }
import ./mixture { Yields }
import ./procedure { Procedure, most_stages }

// The time since a stage began.
pub type Elapsed = start | after(seconds: F64) | equilibrium

pub data Instant { stage: Int, elapsed: Elapsed }

pub const very_start = Instant { stage: 0, elapsed: :start }

// This is equilibrium `within` any procedure.
pub const very_end = Instant { stage: most_stages - 1, elapsed: :equilibrium }

// A stage's end belongs to it, and not to the next.
pub fn Instant.end_of(stage: Int, plan: Procedure) -> Instant {
  length = plan.length(stage) else return Instant { stage, elapsed: :equilibrium }
  Instant { stage, elapsed: :after(length.seconds()) }
}

pub fn Instant.is_in(self, plan: Procedure) -> Bool {
  length = plan.length(@stage) else return @stage == plan.last_stage()
  match @elapsed {
    :start => true
    :after(seconds) => seconds <= length.seconds()
    :equilibrium => false
  }
}

// A moment that's cut off goes to its stage's end, or to equilibrium if the stage is gone.
pub fn Instant.within(self, plan: Procedure) -> Instant {
  claim result.is_in(plan)
  claim if @is_in(plan) { identical(result, self) }
  claim if plan.has(@stage) { result.stage == @stage } else { result.elapsed is :equilibrium }
  claim if not @is_in(plan) and plan.length(@stage) is some(length) {
    identical(result.elapsed, Elapsed.after(length.seconds()))
  }

  if @is_in(plan) { return self }
  Instant.end_of(if plan.has(@stage) { @stage } else { plan.last_stage() }, plan)
}

pub fn Instant.yields(self, run: Run) -> Yields {
  course = run.courses[@stage]
  match @elapsed {
    :start => course.start
    :after(seconds) => course.yields_at(seconds)
    :equilibrium => course.settled
  }
}

pub proof fn a_stage_begins_as_the_one_before_ended(run: Run, stage: Int) {
  require 0 < stage < run.experiment.procedure.size()

  claim identical(
    Instant { stage, elapsed: :start }.yields(run),
    Instant.end_of(stage - 1, run.experiment.procedure).yields(run),
  )
}

// So it doesn't matter what the flask starts as, what it goes through, or what the hills are.
pub proof fn only_valleys_and_the_last_heat_decide_the_equilibrium(one: Run, other: Run) {
  require one.experiment.landscape.valleys == other.experiment.landscape.valleys
  require one.experiment.procedure.last.celsius == other.experiment.procedure.last.celsius

  claim identical(
    very_end.within(one.experiment.procedure).yields(one),
    very_end.within(other.experiment.procedure).yields(other),
  )
}

pub fn Instant.label(self, plan: Procedure) -> Text {
  match @elapsed {
    :start if @stage == 0 => "At the start"
    :start => "Stage {@stage + 1}, at its start"
    // A stage's end is given as it was typed, and not to two figures.
    :after(seconds) if plan.length(@stage) is some(length) and seconds == length.seconds() =>
      "Stage {@stage + 1}, after {length.text()}"
    :after(seconds) if plan.has_several() => "Stage {@stage + 1}, after {duration(seconds)}"
    :after(seconds) => "After {duration(seconds)}"
    :equilibrium => "At equilibrium"
  }
}
