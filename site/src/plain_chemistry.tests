// A plain model of the reaction. It shares no formula or constant with kinetics.stet, and works in
// SI units, for one molecule.
import ./experiment { Experiment }
import ./kinetics { Setup }
import ./landscape { Hill, Landscape }
import ./procedure { Conditions, Length }

const boltzmann_constant = 1.380649e-23
const planck_constant = 6.62607015e-34
const avogadro_constant = 6.02214076e23

// The chance of being in each of A, R and B.
pub type Amounts = [F64; 3]

fn thermal_energy(setup: Setup) -> F64 { boltzmann_constant * (F64(setup.celsius) + 273.15) }

fn weight(setup: Setup, height: Int) -> F64 {
  (-F64(height) * 1000.0 / avogadro_constant / thermal_energy(setup)).exp()
}

fn valley_weights(setup: Setup) -> Amounts {
  valleys = setup.landscape.valleys
  [weight(setup, valleys.a), weight(setup, valleys.reactant), weight(setup, valleys.b)]
}

fn scaled_to_one(weights: Amounts) -> Amounts {
  total = weights[0] + weights[1] + weights[2]
  [weights[0] / total, weights[1] / total, weights[2] / total]
}

pub fn plain_equilibrium(setup: Setup) -> Amounts { scaled_to_one(valley_weights(setup)) }

// The amounts after some time, for a molecule that starts in each valley.
type Chances = [Amounts; 3]

// One step of the rate equations, which has to be far shorter than the quickest crossing.
fn tiny_step(setup: Setup, seconds: F64) -> Chances {
  (pass_a, pass_b) = (setup.landscape.hill_a.pass, setup.landscape.hill_b.pass)
  attempts = thermal_energy(setup) / planck_constant * seconds
  var chances = [[1.0, 0.0, 0.0], [0.0, 1.0, 0.0], [0.0, 0.0, 1.0]]
  for (from, pass, to) in [(0, pass_a, 1), (1, pass_a, 0), (1, pass_b, 2), (2, pass_b, 1)] {
    crossings = attempts * weight(setup, pass) / valley_weights(setup)[from]
    chances[from][to] += crossings
    chances[from][from] -= crossings
  }

  chances
}

// Two of the same span of time, one after the other.
fn doubled(chances: Chances) -> Chances {
  var next = [[0.0; 3]; 3]
  for from in 0..3 {
    for to in 0..3 {
      for via in 0..3 { next[from][to] += chances[from][via] * chances[via][to] }
    }

    // Without this, the rounding errors would double each time too.
    next[from] = scaled_to_one(next[from])
  }

  next
}

fn carried(start: Amounts, chances: Chances) -> Amounts {
  var amounts = [0.0; 3]
  for from in 0..3 {
    for to in 0..3 { amounts[to] += start[from] * chances[from][to] }
  }

  amounts
}

// The flask at times that double, from before anything has happened until long after the slowest
// reaction has settled. An offset from 0 to 1 moves every time that part of a doubling later.
pub fn plain_run(
  setup: Setup,
  offset: F64 = 0.0,
  start: Amounts = [0.0, 1.0, 0.0],
) -> List<(F64, Amounts)> {
  var seconds = 1e-22 * 2.0.pow(offset)
  var chances = tiny_step(setup, seconds), run = List<(F64, Amounts)>()
  while seconds < 1e33 {
    run.push((seconds, carried(start, chances)))
    chances = doubled(chances)
    seconds *= 2.0
  }

  run
}

fn plain_seconds(length: Length) -> F64 {
  F64(length.count) * match length.unit {
    :ms => 1.0 / 1000.0
    :seconds => 1.0
    :minutes => 60.0
    :hours => 60.0 * 60.0
    :days => 24.0 * 60.0 * 60.0
    :years => 365.25 * 24.0 * 60.0 * 60.0
    else => panic("no stage is timed in that unit")
  }
}

fn plain_setup(landscape: Landscape, conditions: Conditions) -> Setup {
  hills = [landscape.hill_a, landscape.hill_b].map(
    hill => Hill.plain(if conditions.has_catalysts { hill.pass } else { hill.peak })
  )
  met = Landscape.of(landscape.valleys, hills[0], hills[1]) else panic("no hill was lowered")
  Setup { landscape: met, celsius: conditions.celsius }
}

// A stage's samples are timed from its start, and stop before its end.
pub data PlainStage { samples: List<(F64, Amounts)>, end: Amounts }

pub fn plain_stages(chosen: Experiment, offset: F64 = 0.0) -> List<PlainStage> {
  var flask = [0.0; 3], stages = List<PlainStage>()
  flask[Int(chosen.procedure.start)] = 1.0
  for stage in chosen.procedure.timed {
    (setup, seconds) =
      (plain_setup(chosen.landscape, stage.conditions), plain_seconds(stage.length))
    samples = plain_run(setup, offset, flask).filter(sample => sample.0 < seconds)
    var chances = tiny_step(setup, seconds / 2.0.powi(110))
    for _ in 0..110 { chances = doubled(chances) }

    flask = carried(flask, chances)
    stages.push(PlainStage { samples, end: flask })
  }

  last = plain_setup(chosen.landscape, chosen.procedure.last)
  stages + [PlainStage { samples: plain_run(last, offset, flask), end: plain_equilibrium(last) }]
}
