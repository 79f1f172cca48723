// Setups and experiments for the tests to share.
import random
import ./experiment { Experiment }
import ./kinetics { Celsius, Setup, setup_of }
import ./landscape { Energy, Hill, Landscape, Substance, Valleys }
import ./procedure { Conditions, Count, Length, LengthUnit, Procedure, TimedStage, length_units }

// Heights that needn't keep the rules. Tests generate these and not Setups, because
// `stet test --js` can't compile a test that generates a type with claims.
pub data Sketch { valleys: Valleys, hill_a: Hill, hill_b: Hill, celsius: Celsius }

// A sketch that keeps the rules is left as it is, so every setup can come up.
pub fn Sketch.setup(self) -> Setup {
  hill_a = raised(@hill_a, max(@valleys.a, @valleys.reactant))
  hill_b = raised(@hill_b, max(@valleys.b, @valleys.reactant))
  landscape = Landscape.of(@valleys, hill_a, hill_b) else panic("its hills were raised")
  Setup { landscape, celsius: @celsius }
}

// A height that's out of range wraps around. Clamping would make most hills level with a valley.
fn raised(hill: Hill, foot: Int) -> Hill {
  pass = foot + (hill.pass - foot).floor_mod(101 - foot)
  Hill { peak: pass + (hill.peak - pass).floor_mod(101 - pass), pass }
}

test "a sketch of a setup gives that setup" (sketch: Sketch) {
  if Landscape.of(sketch.valleys, sketch.hill_a, sketch.hill_b) is some(landscape) {
    expect sketch.setup() == Setup { landscape, celsius: sketch.celsius }
  }
}

// Generated numbers lean toward zero and the ends of their ranges. These are spread evenly, except
// that about a fifth have tied valleys, and a fifth tied passes.
pub fn scattered_setups(count: Int) -> List<Setup> {
  var rng = random.new(1), setups = List<Setup>()
  for _ in 0..count {
    var heights = List<Energy>()
    for _ in 0..7 { heights.push(rng.below(151) - 50) }
    if rng.below(5) == 0 { heights[2] = heights[0] }
    var sketch = Sketch {
      valleys: Valleys { a: heights[0], reactant: heights[1], b: heights[2] },
      hill_a: Hill { peak: heights[3], pass: heights[4] },
      hill_b: Hill { peak: heights[5], pass: heights[6] },
      celsius: rng.below(281) - 80,
    }

    if rng.below(5) == 0 {
      sketch.hill_a = raised(sketch.hill_a, heights[..3].max() else 0)
      sketch.hill_b = sketch.hill_a
    }

    setups.push(sketch.setup())
  }

  setups
}

// Races whose hills are within a few kJ/mol of each other, which few scattered setups are.
pub fn close_races(count: Int) -> List<Setup> {
  var rng = random.new(2), setups = List<Setup>()
  for _ in 0..count {
    (a, b) = (rng.below(30) - 25, rng.below(30) - 25)
    (hill_a, hill_b) = (60 + rng.below(6), 60 + rng.below(6))
    setups.push(setup_of((a, hill_a, 0, hill_b, b), celsius: rng.below(281) - 80))
  }

  setups
}

// Every combination of the lowest, the highest and two close heights, at the extremes of heat.
pub fn extreme_setups() -> List<Setup> {
  heights: List<Energy> = [-50, 20, 21, 100]
  var setups = List<Setup>()
  for code in 0..heights.size.pow(5) {
    digits = List.filled_by(5, place => heights[code / heights.size.pow(place) % heights.size])
    valleys = Valleys { a: digits[0], reactant: digits[1], b: digits[2] }
    landscape = Landscape.of(valleys, Hill.plain(digits[3]), Hill.plain(digits[4])) else continue
    setups.push(Setup { landscape, celsius: -80 })
    setups.push(Setup { landscape, celsius: 200 })
  }

  setups
}

pub fn timed(
  celsius: Celsius,
  count: Count,
  unit: LengthUnit,
  has_catalysts: Bool = true,
) -> TimedStage {
  TimedStage { conditions: Conditions { celsius, has_catalysts }, length: Length { count, unit } }
}

// Some timed stages, and then a last one at the setup's own temperature.
pub fn staged(setup: Setup, stages: [TimedStage], start: Substance = :reactant) -> Experiment {
  last = Conditions { celsius: setup.celsius }
  Experiment { landscape: setup.landscape, procedure: Procedure { start, timed: stages, last } }
}

// Gives each setup a procedure of its own, of one to four stages.
pub fn with_procedures(setups: [Setup]) -> List<Experiment> {
  var rng = random.new(3), experiments = List<Experiment>()
  for setup in setups {
    var stages = List<TimedStage>()
    for _ in 0..rng.below(4) {
      count = [1, 999, 1 + rng.below(999)][rng.below(3)]
      unit = length_units[rng.below(6)]
      stages.push(timed(rng.below(281) - 80, count, unit, has_catalysts: rng.below(2) == 0))
    }

    start = [Substance.reactant, :reactant, :a, :b][rng.below(4)]
    var made = staged(setup, stages, start: start)
    made.procedure.last.has_catalysts = rng.below(3) > 0
    experiments.push(made)
  }

  experiments
}

// The extremes, and this many each of scattered setups and close races.
pub fn all_sorts_of_experiments(count: Int) -> List<Experiment> {
  with_procedures(extreme_setups() + scattered_setups(count) + close_races(count))
}
