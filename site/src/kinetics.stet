// Turns heights into rates, and rates into amounts over time, for A ⇌ R ⇌ B. Every step is first
// order.
import ./landscape { Energy, Handle, Hill, Landscape, Product, Substance, Valleys }
import ./mixture { Yields }

pub const coldest = -80
pub const hottest = 200

pub type Celsius = Int where coldest <= it <= hottest

// All that decides the rates.
pub data Setup { landscape: Landscape, celsius: Celsius }

// For setups that are written in the source. The heights go from left to right, as they're drawn.
pub fn setup_of(heights: (Energy, Energy, Energy, Energy, Energy), celsius: Celsius = 25) -> Setup {
  (a, hill_a, reactant, hill_b, b) = heights
  landscape = Landscape.of(Valleys { a, reactant, b }, Hill.plain(hill_a), Hill.plain(hill_b))
  Setup { landscape: landscape else panic("a hill is below a valley"), celsius }
}

pub fn Setup.moved(self, handle: Handle, wanted: Int) -> Setup {
  claim handle is :valley(_)
    or (result.landscape.valleys == @landscape.valleys and result.celsius == @celsius)

  Setup { ..self, landscape: @landscape.moved(handle, wanted) }
}

// The gas constant is in kJ/(mol·K), and Boltzmann's constant over Planck's is in 1/(s·K).
const gas_constant = 8.314462618e-3
const boltzmann_over_planck = 2.083661912e10

pub fn kelvin(celsius: Celsius) -> F64 { F64(celsius) + 273.15 }

// The factor exp(−E/RT), by which a climb of this many kJ/mol makes something rarer.
pub fn boltzmann(climb: Int, celsius: Celsius) -> F64 {
  (-F64(climb) / (gas_constant * kelvin(celsius))).exp()
}

// The mixture that the flask settles into. It isn't given the hills, so it can't depend on them.
pub fn equilibrium(valleys: Valleys, celsius: Celsius) -> Yields {
  a = boltzmann(valleys.a - valleys.reactant, celsius)
  b = boltzmann(valleys.b - valleys.reactant, celsius)
  total = 1.0 + (a + b)
  Yields { a: a / total, b: b / total }
}

pub type Direction = forward | backward

// One way over one hill: forward from the reactant, or backward from the product.
pub data Step { product: Product, direction: Direction }

pub fn Step.from(self) -> Substance {
  if @direction == :forward { :reactant } else { @product.substance }
}

pub fn Step.to(self) -> Substance {
  if @direction == :forward { @product.substance } else { :reactant }
}

// The climb from the valley that a step leaves to the pass, in kJ/mol.
pub fn Setup.barrier(self, step: Step) -> Int {
  claim result >= 0

  @landscape.hill(step.product).pass - @landscape.valleys.energy(step.from())
}

// A step's rate constant, per second, by the Eyring equation.
pub fn Setup.rate(self, step: Step) -> F64 {
  boltzmann_over_planck * kelvin(@celsius) * boltzmann(@barrier(step), @celsius)
}

// The exact solution of the rate equations. The rates can differ by forty powers of ten, which
// would defeat a simulation that took steps in time.
pub type Course {
  pub readonly start: Yields,
  // How strongly the starting mixture feeds each product, per second. From pure R, these are the
  // forward rates.
  feed_a: F64,
  feed_b: F64,
  // The flask relaxes by two exponentials, and these are their rates.
  pub readonly fast: F64,
  pub readonly slow: F64,
  // This is fast − slow, worked out without the subtraction, which would lose its digits.
  gap: F64,
  pub readonly settled: Yields,
}

pub fn Course.new(setup: Setup, start: Yields = Yields.pure(:reactant)) -> Course {
  claim identical(result.start, start)
  claim identical(result.settled, equilibrium(setup.landscape.valleys, setup.celsius))

  forward_a = setup.rate(Step { product: :a, direction: :forward })
  forward_b = setup.rate(Step { product: :b, direction: :forward })
  back_a = setup.rate(Step { product: :a, direction: :backward })
  back_b = setup.rate(Step { product: :b, direction: :backward })

  // The two rates are a quadratic's roots. The smaller is found from their product, again to
  // avoid a subtraction.
  (both_a, both_b) = (forward_a + back_a, forward_b + back_b)
  gap = ((both_a - both_b).powi(2) + 4.0 * forward_a * forward_b).sqrt()
  fast = (both_a + both_b + gap) / 2.0
  slow = (forward_a * back_b + forward_b * back_a + back_a * back_b) / fast

  // These are fast − both_a and fast − both_b, found in the same way.
  wide = ((both_a - both_b).abs() + gap) / 2.0
  narrow = forward_a * forward_b / wide
  spare_a = if both_a > both_b { narrow } else { wide }
  spare_b = if both_b > both_a { narrow } else { wide }

  reactant = start.fraction(:reactant)
  feed_a = reactant * forward_a + start.a * (forward_a + spare_a)
  feed_b = reactant * forward_b + start.b * (forward_b + spare_b)
  settled = equilibrium(setup.landscape.valleys, setup.celsius)
  Course { start, feed_a, feed_b, fast, slow, gap, settled }
}

// Each product is the sum of three parts. What there was at the start fades. A part in proportion
// to its feed rises and fades. The last is in proportion to its share at equilibrium, and grows to
// take over. None is negative, so even a trace of a product keeps its digits.
pub fn Course.yields_at(self, seconds: F64) -> Yields {
  fading = (-@fast * seconds).exp()
  rush = (-@slow * seconds).exp() * -(-@gap * seconds).expm1() / @gap
  settling = -(-@slow * seconds).expm1() - @slow * rush
  Yields {
    a: @start.a * fading + @feed_a * rush + @settled.a * settling,
    b: @start.b * fading + @feed_b * rush + @settled.b * settling,
  }
}

// Until this many seconds have passed, too little has reacted to show as a tenth of a percent.
pub fn Course.first_stirring(self) -> F64 { 1e-4 / @fast }

// By this many seconds, a float can't tell the mixture from equilibrium. That takes longer if a
// product has to drain away to a trace.
pub fn Course.fully_settled(self) -> F64 {
  excess = max(1.0, max(@start.a / @settled.a, @start.b / @settled.b))
  (45.0 + excess.ln()) / @slow
}

// Even the faintest trace of a product is unchanged after this many seconds.
pub const no_time = 1e-60

// The time at which something about the yields becomes true, given that it then stays true.
pub fn Course.time_when(self, has_happened: fn(Yields) -> Bool) -> F64 {
  @time_between(no_time, @fully_settled(), has_happened)
}

pub fn Course.time_between(self, from: F64, until: F64, has_happened: fn(Yields) -> Bool) -> F64 {
  var before = from, after = until
  for _ in 0..48 {
    middle = (before * after).sqrt()
    if has_happened(@yields_at(middle)) { after = middle } else { before = middle }
  }

  after
}

// The times at which a weighted sum of the yields starts or stops being positive. Such a sum is a
// constant and two exponentials, so it turns round at most once, and can cross zero on each side.
pub fn Course.crossings(self, until: F64, sum: fn(Yields) -> F64) -> List<F64> {
  feed = sum(Yields { a: @feed_a, b: @feed_b })
  growth = @gap * (feed - @fast * sum(@start)) / (@slow * (feed - @fast * sum(@settled)))
  turn = if growth > 0.0 { (growth.log1p() / @gap).clamp(no_time, until) } else { until }

  var times = List<F64>()
  for (from, to) in [(no_time, turn), (turn, until)] {
    is_positive = sum(@yields_at(to)) > 0.0
    if (sum(@yields_at(from)) > 0.0) != is_positive {
      times.push(@time_between(from, to, yields => (sum(yields) > 0.0) == is_positive))
    }
  }

  times
}
