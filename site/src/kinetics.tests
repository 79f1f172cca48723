import ./helpers { Sketch, extreme_setups, scattered_setups }
import ./mixture { Mixture }
import ./plain_chemistry { Amounts, plain_equilibrium, plain_run }

fn is_close(found: F64, wanted: F64) -> Bool { (found / wanted - 1.0).abs() < 1e-3 }

test "rates match the Eyring equation, worked by hand" {
  setup = setup_of((-20, 65, 0, 80, -30))
  expect is_close(setup.rate(Step { product: :a, direction: :forward }), 25.45)
  expect is_close(setup.rate(Step { product: :a, direction: :backward }), 7.976e-3)
  expect is_close(setup.rate(Step { product: :b, direction: :forward }), 5.994e-2)
  expect is_close(setup.rate(Step { product: :b, direction: :backward }), 3.326e-7)
}

test "the equilibrium matches Boltzmann's weights, worked by hand" {
  yields = equilibrium(Valleys { a: 12, reactant: 10, b: 7 }, 25)
  expect is_close(yields.a, 0.09297) and is_close(yields.b, 0.6987)
}

fn agree(yields: Yields, amounts: Amounts) -> Bool {
  Substance.all.all(substance => yields.fraction(substance).is_near(amounts[Int(substance)], 1e-7))
    and yields.a.is_near(amounts[0], 1e-7)
    and yields.b.is_near(amounts[2], 1e-7)
}

const starts: List<Amounts> = [[0.0, 1.0, 0.0], [1.0, 0.0, 0.0], [0.0, 0.0, 1.0], [0.5, 0.3, 0.2]]

// The proofs about how closely amounts are rounded take it that the yields `are_possible`.
fn check_against_model(setup: Setup) {
  for start in starts {
    course = Course(setup, Yields { a: start[0], b: start[2] })
    expect agree(course.settled, plain_equilibrium(setup)) and course.settled.are_possible()
    expect course.fully_settled() < 1e32
    expect course.yields_at(0.0) == course.start
    for (seconds, amounts) in plain_run(setup, start: start) {
      yields = course.yields_at(seconds)
      expect agree(yields, amounts) and yields.are_possible()
    }
  }
}

test "the amounts follow the rate equations" (sketch: Sketch) {
  check_against_model(sketch.setup())
}

test "the amounts follow the rate equations at the extremes and in between" {
  for setup in extreme_setups() + scattered_setups(2000) { check_against_model(setup) }
}

fn check_ends(setup: Setup) {
  course = Course(setup)
  expect Mixture(course.yields_at(course.first_stirring())).tenths.reactant == 1000
  expect Mixture(course.yields_at(course.fully_settled()))
    == Mixture(equilibrium(setup.landscape.valleys, setup.celsius))
}

test "a run starts as pure reactant and ends at equilibrium" (sketch: Sketch) {
  check_ends(sketch.setup())
}

test "so does a run at the extremes and in between" {
  for setup in extreme_setups() + scattered_setups(2000) { check_ends(setup) }
}

test "half of the reactant has gone after one half-life" {
  course = Course(setup_of((-50, 65, 0, 100, -50)))
  expect is_close(course.time_when(yields => yields.a >= 0.5), 0.6931 / 25.45)
}

// The winner is named from the heights, and its share comes from these factors. This tries every
// difference between two valleys, at every temperature.
test "a deeper valley always has more weight" {
  for celsius in coldest..=hottest {
    for climb in -150..150 {
      expect boltzmann(climb, celsius) > boltzmann(climb + 1, celsius)
    }
  }
}
