import ./helpers { Sketch, extreme_setups, scattered_setups }
import ./mixture { Mixture }

fn is_close(found: F64, wanted: F64) -> Bool { (found / wanted - 1.0).abs() < 1e-3 }

test "rates match the Eyring equation, worked by hand" {
  setup = setup_of((-20, 65, 0, 80, -30))
  expect is_close(setup.rate(Step { product: :a, direction: :forward }), 25.45)
  expect is_close(setup.rate(Step { product: :a, direction: :backward }), 7.976e-3)
  expect is_close(setup.rate(Step { product: :b, direction: :forward }), 5.994e-2)
  expect is_close(setup.rate(Step { product: :b, direction: :backward }), 3.326e-7)
}

test "the equilibrium matches Boltzmann's weights, worked by hand" {
  yields = equilibrium(Valleys { a: 12, reactant: 10, b: 7 }, 25)
  expect is_close(yields.a, 0.09297) and is_close(yields.b, 0.6987)
}

// The chance of being in each valley after some time, for a molecule that starts in each.
type Chances = [[F64; 3]; 3]

// Two of the same span of time, one after the other.
fn doubled(chances: Chances) -> Chances {
  var next = [[0.0; 3]; 3]
  for from in 0..3 {
    for to in 0..3 {
      for via in 0..3 { next[from][to] += chances[from][via] * chances[via][to] }
    }

    // Without this, the rounding errors would double each time too.
    total = next[from][0] + next[from][1] + next[from][2]
    for to in 0..3 { next[from][to] /= total }
  }

  next
}

// A plain model that shares no algebra with Course. It takes one tiny step of the rate equations,
// and doubles that until the flask has settled.
fn check_against_model(setup: Setup) {
  var seconds = 1e-22
  var chances = [[1.0, 0.0, 0.0], [0.0, 1.0, 0.0], [0.0, 0.0, 1.0]]
  for product in Product.all {
    for direction in Direction.all {
      step = Step { product, direction }
      chances[Int(step.from())][Int(step.to())] += setup.rate(step) * seconds
      chances[Int(step.from())][Int(step.from())] -= setup.rate(step) * seconds
    }
  }

  course = Course(setup)
  while seconds < 4.0 * course.fully_settled() {
    yields = course.yields_at(seconds)
    expect yields.a.is_near(chances[1][0], 1e-7) and yields.b.is_near(chances[1][2], 1e-7)
    chances = doubled(chances)
    seconds *= 2.0
  }
}

test "the amounts follow the rate equations" (sketch: Sketch) {
  check_against_model(sketch.setup())
}

test "the amounts follow the rate equations at the extremes and in between" {
  for setup in extreme_setups() + scattered_setups(2000) { check_against_model(setup) }
}

fn check_ends(setup: Setup) {
  course = Course(setup)
  expect Mixture(course.yields_at(course.first_stirring())).tenths.reactant == 1000
  expect Mixture(course.yields_at(course.fully_settled()))
    == Mixture(equilibrium(setup.landscape.valleys, setup.celsius))
}

test "a run starts as pure reactant and ends at equilibrium" (sketch: Sketch) {
  check_ends(sketch.setup())
}

test "so does a run at the extremes and in between" {
  for setup in extreme_setups() + scattered_setups(2000) { check_ends(setup) }
}

test "half of the reactant has gone after one half-life" {
  course = Course(setup_of((-50, 65, 0, 100, -50)))
  expect is_close(course.time_when(yields => yields.a >= 0.5), 0.6931 / 25.45)
}
