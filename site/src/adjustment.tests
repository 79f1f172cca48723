import random
import ./experiment { Run }
import ./helpers { all_sorts_of_experiments }
import ./instant { Instant }
import ./kinetics { Direction, Step }
import ./link
import ./mixture { Mixture, Yields }
import ./plain_bench { handles }

fn words_for(pair: Pair, hills: Str) -> Text {
  before = link.read(hills) else panic("that isn't a link")
  after = Experiment { ..before, landscape: before.landscape.swapped(pair) else before.landscape }
  Adjustment { control: :swap(pair), before }.describe(after, 0)
}

test "a swap of the hills gives their new heights, and mentions a catalyst if one is set" {
  expect words_for(:hills, "-20_65_65_0_80_80_-30_25")
    == "The hills are swapped. Hill A is now 80, and hill B is 65. The equilibrium hasn't moved."
  expect words_for(:hills, "-20_70_70_0_70_55_-30~R~25_out")
    == "The hills are swapped, and any catalyst went with its hill. "
      + "Hill A is now 70, and hill B is 70. The equilibrium hasn't moved."
}

test "a swap of the valleys moves the last stage's equilibrium, even if that can't be seen" {
  expect words_for(:valleys, "-45_45_45_0_47_47_-50~R~-80_in_1_hours~40_in")
    == "The valleys are swapped. Neither product forms from R any faster or slower, "
      + "but the equilibrium has moved: A went from 12.8% to 87.2%."
  expect words_for(:valleys, "40_65_65_0_80_80_50_25")
    .ends_with("but the equilibrium has moved, by too little to show.")
}

test "two that are alike aren't said to be swapped" {
  expect words_for(:hills, "-20_70_55_0_70_55_-30_25")
    == "The two hills are already alike, so nothing has moved."
  expect words_for(:valleys, "-20_65_65_0_80_80_-20_25")
    == "The two valleys are already alike, so nothing has moved."
}

test "a swap that's refused names the two heights that are in its way" (pair: Pair) {
  expect words_for(pair, "50_65_65_0_49_20_-30_25")
    == "Nothing was swapped, since that would put a hill below the valley beside it. "
      + "First raise hill B, or lower valley A."
  expect words_for(pair, "-20_50_49_0_80_80_50~R~25_out")
    == "Nothing was swapped, since that would put a catalyst below the valley beside it. "
      + "First raise catalyst A, or lower valley B."
}

fn rates_in(chosen: Experiment, stage: Int) -> List<F64> {
  Product.all.flat_map(product => Direction.all.map(direction => {
    chosen.setup(stage).rate(Step { product, direction })
  }))
}

// The unrounded amounts at a stage's start, soon after it, and at its end.
fn amounts_in(chosen: Experiment, stage: Int) -> List<Yields> {
  moments = [
    Instant { stage, elapsed: :start },
    Instant { stage, elapsed: :after(1e-4) },
    Instant.end_of(stage, chosen.procedure),
  ]

  moments.map(moment => moment.yields(Run(chosen)))
}

// Each control, and what one use of it makes of the experiment.
fn changes_to(before: Experiment, edit rng: random.Rng) -> List<(Control, Experiment)> {
  var changes = List<(Control, Experiment)>()
  for handle in handles {
    (low, high) = before.landscape.reach(handle)
    changes.push((:handle(handle), before.moved(handle, low + rng.below(high - low + 1))))
  }

  for pair in Pair.all {
    landscape = before.landscape.swapped(pair) else before.landscape
    changes.push((:swap(pair), Experiment { ..before, landscape }))
  }

  stage = rng.below(before.procedure.size())
  procedure = before.procedure.heated(stage, rng.below(281) - 80)
  changes.push((:temperature(stage), Experiment { ..before, procedure }))
  changes
}

type Effect = new_rates | new_mixture | faintly_new_mixture | no_effect

fn effect_in(stage: Int, before: Experiment, after: Experiment) -> Effect {
  (was, now) = (amounts_in(before, stage), amounts_in(after, stage))
  if rates_in(before, stage) != rates_in(after, stage) { return :new_rates }
  if Mixture(was[0]) != Mixture(now[0]) { return :new_mixture }
  if was != now { :faintly_new_mixture } else { :no_effect }
}

test "whatever is moved, the hint is true of the rates and the amounts in the stage on show" {
  var rng = random.new(4), seen = List<Effect>()
  for before in all_sorts_of_experiments(300) {
    for (control, after) in changes_to(before, edit rng) {
      for stage in 0..before.procedure.size() {
        words = Adjustment { control, before }.describe(after, stage)
        effect = effect_in(stage, before, after)
        if words.lower_ascii().contains("nothing") { expect effect == :no_effect }
        if control is not :handle(_) or after == before { continue }

        seen.push(effect)
        is_inherited = effect is :new_mixture | :faintly_new_mixture
        expect words.contains("nothing changes") == (effect == :no_effect)
        expect words.contains("Stage {stage + 1}'s rates are the same") == is_inherited
        expect words.contains("earlier in the procedure") == is_inherited
        expect words.contains("handed a different mixture") == (effect == :new_mixture)
      }
    }
  }

  for effect in Effect.all { expect seen.count(it => it == effect) >= 50 }
}
