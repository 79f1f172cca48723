// A procedure on a landscape, and the run of the one flask that goes through it.
import ./kinetics { Course, Setup }
import ./landscape { Handle, Landscape }
import ./mixture { Yields }
import ./procedure { Procedure, agree_before }

// All that someone can choose.
pub data Experiment { landscape: Landscape, procedure: Procedure }

pub fn Experiment.plain(setup: Setup) -> Experiment {
  Experiment { landscape: setup.landscape, procedure: Procedure.plain(setup.celsius) }
}

// What the molecules meet in a stage. Where the catalysts are out, that's the full hills.
pub fn Experiment.setup(self, stage: Int) -> Setup {
  require @procedure.has(stage)

  conditions = @procedure.conditions(stage)
  landscape = if conditions.has_catalysts { @landscape } else { @landscape.without_catalysts() }
  Setup { landscape, celsius: conditions.celsius }
}

pub fn Experiment.last_setup(self) -> Setup { @setup(@procedure.last_stage()) }

pub fn Experiment.moved(self, handle: Handle, wanted: Int) -> Experiment {
  Experiment { ..self, landscape: @landscape.moved(handle, wanted) }
}

// Whether a catalyst is at work in any stage.
pub fn Experiment.uses_catalyst(self) -> Bool {
  @landscape.has_catalyst()
    and (@procedure.last.has_catalysts or @procedure.timed.any(it => it.conditions.has_catalysts))
}

pub fn Experiment.without_catalysts(self) -> Experiment {
  Experiment { ..self, landscape: @landscape.without_catalysts() }
}

// There's a course for each stage, which is timed from that stage's start.
pub type Run { pub readonly experiment: Experiment, pub readonly courses: List<Course> }
  claim @courses.size == @experiment.procedure.size()
  claim every stage, course in @courses {
    identical(course, Course(@experiment.setup(stage), course.start))
  }
  claim identical(@courses[0].start, Yields.pure(@experiment.procedure.start))

  // Each stage begins with exactly the mixture that the one before ended with.
  claim every stage, timed in @experiment.procedure.timed {
    identical(@courses[stage + 1].start, @courses[stage].yields_at(timed.length.seconds()))
  }

pub fn Run.new(experiment: Experiment) -> Run {
  claim identical(result.experiment, experiment)

  var courses: List<Course> = [Course(experiment.setup(0), Yields.pure(experiment.procedure.start))]
  for stage, timed in experiment.procedure.timed {
    handed_on = courses[stage].yields_at(timed.length.seconds())
    courses.push(Course(experiment.setup(stage + 1), handed_on))
  }

  Run { experiment, courses }
}

pub fn Run.last_course(self) -> Course { @courses[@experiment.procedure.last_stage()] }

// How long a stage goes on, or for the last, how long it takes to settle completely.
pub fn Run.seconds_in(self, stage: Int) -> F64 {
  @experiment.procedure.length(stage)?.seconds() else @courses[stage].fully_settled()
}

// Whatever is changed in a stage or after it, the amounts before it stay as they were, at all
// times.
pub proof fn the_past_never_changes(one: Run, other: Run, stage: Int) {
  require one.experiment.landscape == other.experiment.landscape
  require agree_before(stage, one.experiment.procedure, other.experiment.procedure)

  claim every earlier in 0..stage { identical(one.courses[earlier], other.courses[earlier]) }
  claim identical(one.courses[stage].start, other.courses[stage].start)

  if stage > 0 { the_past_never_changes(one, other, stage - 1) }
}
