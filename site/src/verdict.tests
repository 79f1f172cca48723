import ./experiment { Experiment, Run }
import ./helpers { Sketch, extreme_setups, scattered_setups }
import ./kinetics { setup_of }
import ./plain_chemistry { plain_equilibrium, plain_run }
import ./race { Overtaking }

fn overtaking(setup: Setup) -> Overtaking? { race.overtaking(Run(Experiment.plain(setup))) }

test "the lower hill leads, and the deeper valley overtakes it" {
  setup = setup_of((-20, 65, 0, 80, -30))
  expect early_leader(setup.landscape) == Product.a
  expect ending(setup).winner == Product.b
  expect ending(setup).mixture.percent(:b) == "98.3%"
  expect high_point(Course(setup), :a, 1e9).percent(:a) == "99.7%"

  // By hand, A drains into B at 1.908e-5 a second, from 99.73% toward 1.74%.
  passing = overtaking(setup) else panic("B overtakes A")
  expect passing.by == :b and passing.seconds.is_near(37_150.0, 100.0)
}

test "a catalyst can change the early leader" {
  landscape = setup_of((-20, 65, 0, 80, -30)).landscape
  expect early_leader(landscape.moved(:catalyst(:b), 65)) is none
  expect early_leader(landscape.moved(:catalyst(:b), 64)) == Product.b
}

test "nothing is overtaken after a tie, or if the leader wins" {
  expect overtaking(setup_of((-20, 70, 0, 70, -30))) is none
  expect overtaking(setup_of((-30, 65, 0, 80, -30))) is none
  expect overtaking(setup_of((-31, 65, 0, 80, -30))) is none
}

// The verdict is read from the heights, so this holds it to the curves that the page draws.
fn check_against_curves(setup: Setup) {
  course = Course(setup)
  if early_leader(setup.landscape) is some(leader) {
    early = course.yields_at(course.first_stirring())
    expect early.of(leader) > early.of(leader.rival())
  }

  Ending { winner, mixture } = ending(setup)
  if winner is some(product) {
    late = course.yields_at(course.fully_settled())
    expect late.of(product) > late.of(product.rival())
    expect mixture.tenths.of(product.substance) >= mixture.tenths.of(product.rival().substance)
  } else {
    expect mixture.tenths.a == mixture.tenths.b
  }

  Overtaking { by, seconds, .. } = overtaking(setup) else return
  (before, after) = (course.yields_at(seconds * 0.99), course.yields_at(seconds * 1.01))
  expect before.of(by) < before.of(by.rival()) and after.of(by) > after.of(by.rival())
}

test "the verdict agrees with the curves" (sketch: Sketch) { check_against_curves(sketch.setup()) }

test "the verdict agrees with the curves at the extremes and in between" {
  for setup in extreme_setups() + scattered_setups(2000) { check_against_curves(setup) }
}

fn check_figures(setup: Setup) {
  (course, run, settled) = (Course(setup), plain_run(setup), plain_equilibrium(setup))
  for substance in Substance.all {
    shown = F64(ending(setup).mixture.tenths.of(substance))
    expect shown.is_near(1000.0 * settled[Int(substance)], 1.0)
  }

  // The high point is found by sampling, so it's allowed a tenth for that, and one for rounding.
  for product in Product.all {
    peak = F64(high_point(course, product, course.fully_settled()).tenths.of(product.substance))
    expect run.all(((_, amounts)) => 1000.0 * amounts[Int(product.substance)] <= peak + 2.0)
  }

  wait = settling_time(course) else 0.0
  for (seconds, amounts) in run {
    distance = max((amounts[0] - settled[0]).abs(), (amounts[1] - settled[1]).abs())
    farthest = max(distance, (amounts[2] - settled[2]).abs())
    if seconds >= wait { expect farthest <= 0.01 + 1e-7 } else { expect farthest > 0.01 - 1e-7 }
  }
}

test "the ending, the high points and the wait for equilibrium agree with a plain model" {
  for setup in extreme_setups() + scattered_setups(2000) { check_figures(setup) }
}
