// Which product leads early, and which wins in the end.
import ./kinetics { Course, Setup, Step, equilibrium }
import ./landscape { Landscape, Product, Substance, Valleys }
import ./mixture { Mixture, Yields }

// The product that forms faster, or none if they tie.
pub fn early_leader(landscape: Landscape) -> Product? {
  claim every product: Product {
    (result == product) == (landscape.hill(product).pass < landscape.hill(product.rival()).pass)
  }

  lower(landscape.hill_a.pass, landscape.hill_b.pass)
}

// The product that there's more of at equilibrium, or none if they tie.
pub fn winner(valleys: Valleys) -> Product? {
  claim (result == Product.a) == (valleys.a < valleys.b)
  claim (result == Product.b) == (valleys.b < valleys.a)

  lower(valleys.a, valleys.b)
}

fn lower(a: Int, b: Int) -> Product? {
  if a == b { return none }
  if a < b { Product.a } else { Product.b }
}

// How the race ends.
pub data Ending { winner: Product?, mixture: Mixture }

pub fn ending(setup: Setup) -> Ending {
  valleys = setup.landscape.valleys
  Ending { winner: winner(valleys), mixture: Mixture(equilibrium(valleys, setup.celsius)) }
}

// So no move of a hill or a catalyst changes it, since that keeps the valleys and the heat.
pub proof fn only_valleys_and_heat_decide_the_ending(one: Setup, other: Setup) {
  require one.landscape.valleys == other.landscape.valleys, one.celsius == other.celsius

  claim ending(one) == ending(other)
}

// What a catalyst mustn't seem to do is favor one direction. It takes as much off the way back as
// off the way forward, and that's just as far as it was pulled down.
pub proof fn catalysts_work_both_ways(setup: Setup, product: Product, height: Int) {
  spec after = setup.moved(:catalyst(product), height)
  spec forward = Step { product, direction: :forward }
  spec backward = Step { product, direction: :backward }
  claim setup.barrier(forward) - after.barrier(forward)
    == setup.barrier(backward) - after.barrier(backward)
  claim setup.barrier(forward) - after.barrier(forward)
    == setup.landscape.height(:catalyst(product)) - after.landscape.height(:catalyst(product))
}

// The mixture when there's the most of a product in this many seconds from the start.
pub fn high_point(course: Course, product: Product, seconds: F64) -> Mixture {
  if seconds <= course.first_stirring() { return Mixture(course.yields_at(seconds)) }
  samples = 400
  growth = (seconds / course.first_stirring()).pow(1.0 / F64(samples))
  var best = course.yields_at(seconds)
  for i in 0..samples {
    yields = course.yields_at(course.first_stirring() * growth.powi(i))
    if yields.of(product) > best.of(product) { best = yields }
  }

  Mixture(best)
}

// When every amount comes within one percentage point of equilibrium, after which none strays
// further. It's none if they start out that close.
pub fn settling_time(course: Course) -> F64? {
  if is_near(course.start, course.settled) { return none }
  course.time_when(yields => is_near(yields, course.settled))
}

fn is_near(one: Yields, other: Yields) -> Bool {
  Substance.all.all(substance => one.fraction(substance).is_near(other.fraction(substance), 0.01))
}
