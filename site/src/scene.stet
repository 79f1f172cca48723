// An experiment, with what it began as. If that's a challenge, the scene keeps its locks.
import ./adjustment { Control }
import ./challenges { Challenge, Tools }
import ./examples { Example }
import ./experiment { Experiment }
import ./instant { Instant }
import ./kinetics { Celsius, Setup }
import ./landscape { Pair, Product }
import ./procedure { Edit, most_stages }
import ./tags { Tags }
import ./verdict { ending }

must only panic explicitly

// What an experiment began as.
pub type Origin = example(Example) | link | challenge(Challenge)

pub type Scene {
  pub readonly origin: Origin,
  pub readonly experiment: Experiment,
  pub readonly tags: Tags,
}
  // Whatever a challenge locks is as it was at the start. The history is made of scenes, so Undo
  // and Redo can't get round that.
  claim keeps_locks(@origin, @experiment)

spec fn keeps_locks(origin: Origin, chosen: Experiment) -> Bool {
  :challenge(open) = origin else return true
  chosen.procedure.is_plain() and differ_only_by(open.tools, open.start(), chosen.last_setup())
}

spec fn differ_only_by(tools: Tools, one: Setup, other: Setup) -> Bool {
  (x, y) = (one.landscape, other.landscape)
  is_as_warm = one.celsius == other.celsius
  match tools {
    :valleys => is_as_warm and x.hill_a == y.hill_a and x.hill_b == y.hill_b
    :hills => is_as_warm and x.valleys == y.valleys
    :catalysts => is_as_warm
      and x.valleys == y.valleys
      and x.hill_a.peak == y.hill_a.peak
      and x.hill_b.peak == y.hill_b.peak
    :temperature => x == y
    :all_but_swaps | :everything => true
  }
}

// The page tells students that this one can't be done, so no scene may prove it wrong.
pub proof fn the_rematch_is_never_won(scene: Scene) {
  claim if scene.challenge() == Challenge.rematch {
    ending(scene.experiment.last_setup()).winner == Product.b
      and not Challenge.rematch.goal().is_met(scene.experiment.last_setup())
  }
}

// For an experiment that the page is opened with.
pub fn Scene.new(opened: Experiment) -> Scene {
  example = Example.all.first_where(example => example.experiment() == opened)
  origin = example.map(found => Origin.example(found)) else :link
  Scene { origin, experiment: opened, tags: Tags() }
}

pub fn Scene.challenge(self) -> Challenge? {
  if @origin is :challenge(open) { open } else { none }
}

pub fn Scene.allows(self, control: Control) -> Bool {
  claim if @origin is not :challenge(_) { result }

  challenges.allows(challenges.tools_in(@challenge()), control)
}

pub fn Scene.with_experiment(self, take chosen: Experiment) -> Scene {
  proved require keeps_locks(@origin, chosen)

  claim result.experiment == chosen and result.origin == @origin and result.tags == @tags

  Scene { ..self, experiment: chosen }
}

pub fn Scene.with_example(self, example: Example) -> Scene {
  Scene { ..self, origin: :example(example), experiment: example.experiment() }
}

pub fn Scene.with_challenge(self, challenge: Challenge) -> Scene {
  Scene { ..self, origin: :challenge(challenge), experiment: Experiment.plain(challenge.start()) }
}

pub fn Scene.heat(edit self, stage: Int, celsius: Celsius) {
  proved require @allows(:temperature(stage)) and @experiment.procedure.has(stage)

  @experiment.procedure = @experiment.procedure.heated(stage, celsius)
}

// Does nothing if the landscape refuses the swap.
pub fn Scene.swap(edit self, pair: Pair) {
  proved require @allows(:swap(pair))

  @experiment.landscape = @experiment.landscape.swapped(pair) else return
}

// Returns none in a challenge, or if the procedure doesn't allow the change.
pub fn Scene.revised(self, change: Edit) -> Scene? {
  if @challenge() is not none or not @experiment.procedure.allows(change) { return none }
  var next = copy self
  next.experiment.procedure = @experiment.procedure.edited(change)
  if change is :remove(stage) { next.tags = @tags.without(stage) }
  next
}

// Where a moment from a scene with those tags is in this one. It keeps to its stage.
pub fn Scene.carry(self, moment: Instant, before: Tags) -> Instant {
  proved require 0 <= moment.stage < most_stages

  stage = @tags.renumbered(moment.stage, before)
  Instant { ..moment, stage }.within(@experiment.procedure)
}
