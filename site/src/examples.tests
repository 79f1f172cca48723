import ./kinetics { Course }
import ./mixture { Yields }
import ./figures { year }
import ./verdict { ending, high_point }

fn after(setup: Setup, seconds: F64) -> Yields { Course(setup).yields_at(seconds) }

test "A forms within microseconds uphill, and there's never much" {
  setup = Example.uphill.first_setup()
  expect after(setup, 5e-6).a > 0.1 and high_point(Course(setup), :a, year).tenths.a < 120
}

test "the stuck reactant lasts for centuries, and goes in the end" {
  setup = Example.stuck.first_setup()
  expect after(setup, 300.0 * year).fraction(:reactant) > 0.5
  expect ending(setup).mixture.tenths.reactant < 10
}

test "the shortcut takes milliseconds to the same mixture" {
  expect after(Example.shortcut.first_setup(), 0.003).b > 0.95
  expect ending(Example.shortcut.first_setup()) == ending(Example.race.first_setup())
}

test "butadiene gives about 80% 1,2 adduct cold, and 85% 1,4 adduct warm" {
  setup = Example.butadiene.first_setup()
  expect after(setup, 3600.0).a.is_near(0.8, 0.03)
  expect after(Setup { ..setup, celsius: 40 }, 3600.0).b.is_near(0.85, 0.03)
}
