import ./helpers { all_sorts_of_experiments, scattered_setups, staged, timed }
import ./plain_chemistry { Amounts, plain_stages }

// Who's ahead can hang on a mere trace, so each product has to be right to a millionth of the two.
fn agree(yields: Yields, amounts: Amounts) -> Bool {
  error = min(1e-7, 1e-6 * (amounts[0] + amounts[2]))
  yields.are_possible()
    and yields.a.is_near(amounts[0], error)
    and yields.b.is_near(amounts[2], error)
}

test "a flask follows the rate equations through all of its stages" {
  set_time_limit(120s)
  for chosen in all_sorts_of_experiments(1000) {
    run = Run(chosen)
    for stage, plain in plain_stages(chosen) {
      course = run.courses[stage]
      expect plain.samples.all(((seconds, amounts)) => agree(course.yields_at(seconds), amounts))
      expect agree(run.courses.get(stage + 1)?.start else course.settled, plain.end)
    }
  }
}

test "a break in a stage changes nothing" {
  for setup in scattered_setups(2000) {
    heat = setup.celsius
    whole = Run(staged(setup, [timed(heat, 5, :hours)])).last_course().start
    broken =
      Run(staged(setup, [timed(heat, 2, :hours), timed(heat, 3, :hours)])).last_course().start
    expect whole.a.is_near(broken.a, 1e-12) and whole.b.is_near(broken.b, 1e-12)
  }
}
