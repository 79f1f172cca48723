import ./experiment { Experiment }
import ./helpers {
  Sketch, all_sorts_of_experiments, extreme_setups, scattered_setups, staged, timed,
}
import ./kinetics { Setup, setup_of }
import ./plain_chemistry { plain_run }

fn timeline_of(run: Run) -> Timeline { Timeline.covering(run, run) }

fn labels(setup: Setup) -> Text {
  timeline_of(Run(Experiment.plain(setup))).ticks().map(tick => tick.label).join(", ")
}

test "the axis holds still for everyday reactions, and grows for others" {
  expect labels(setup_of((-20, 65, 0, 80, -30))) == "1 µs, 1 ms, 1 s, 1 min, 1 hour, 1 year"
  expect labels(setup_of((-10, 70, 0, 75, -20))) == "1 µs, 1 ms, 1 s, 1 min, 1 hour, 1 year"
  expect labels(setup_of((-50, 0, 0, 100, -50), celsius: -80))
    == "1 ps, 1 µs, 1 s, 1 year, 10⁶ yr, 10¹² yr, 10¹⁸ yr"
}

test "each power of ten takes the same room" {
  stretch = Stretch { first: 1e-6, last: 1e8 }
  expect stretch.position_of(10.0).is_near(0.5, 1e-12)
  expect stretch.seconds_at(0.5).is_near(10.0, 1e-9)
  expect stretch.position_of(1e-9) == 0.0 and stretch.position_of(1e9) == 1.0
}

test "the curves stay in their box, and add up to its height" (sketch: Sketch) {
  run = Run(Experiment.plain(sketch.setup()))
  var totals = List.filled(samples + 1, 0.0)
  for substance in Substance.all {
    for i, point in timeline_of(run).curve(run, substance).words().list() {
      y = (point.cut(',').1 else "").to_float() else panic("not a point")
      expect 0.0 <= y <= 100.0
      totals[i] += 100.0 - y
    }
  }

  expect totals.all(total => total.is_near(100.0, 0.016))
}

// Products count as level once they're within a thousandth of each other's amount.
fn check_leads(setup: Setup) {
  run = Run(Experiment.plain(setup))
  stretch = timeline_of(run).stretches[0]
  leads = timeline_of(run).leads(run)
  expect leads.all(lead => lead.length > 0.01)
  expect (leads[0].length + (leads.get(1)?.length else 0.0)).is_near(1.0, 1e-12)
  for (seconds, [a, _, b]) in plain_run(setup) {
    if seconds < stretch.first { continue }
    lead = if stretch.position_of(seconds) <= leads[0].length { leads[0] } else { leads[1] }
    match lead.product {
      some(:a) => expect b < 0.9991 * a or (b < a and leads.last()?.product is not none)
      some(:b) => expect a < 0.9991 * b or (a < b and leads.last()?.product is not none)
      none => expect min(a, b) > 0.9989 * max(a, b)
    }
  }
}

test "the band says who's ahead in a plain model, at every time" {
  for setup in extreme_setups() + scattered_setups(2000) { check_leads(setup) }
}

test "each stage has a clock that starts again, and its end belongs to it" {
  chosen = staged(setup_of((-20, 65, 0, 80, -30)), [timed(25, 1, :seconds), timed(25, 1, :ms)])
  timeline = timeline_of(Run(chosen))
  expect timeline.ticks().map(tick => tick.label).join(", ") == "1 µs, 1 ms, 10 µs, 1 s, 1 year"
  expect timeline.instant_at(67.0 / 201.0) == Instant.end_of(0, chosen.procedure)
  expect timeline.instant_at(134.0 / 201.0) == Instant.end_of(1, chosen.procedure)
  expect timeline.instant_at(4.0 / 9.0).label(chosen.procedure) == "Stage 2, after 10 µs"
  expect timeline.locate(Instant { stage: 2, elapsed: :after(10.0) }).is_near(5.0 / 6.0, 1e-12)
}

test "every stretch has a time label, and begins before anything in its stage has shown" {
  for chosen in all_sorts_of_experiments(1000) {
    runs = [Run(chosen), Run(chosen.without_catalysts())]
    timeline = Timeline.covering(runs[0], runs[1])
    ticks = timeline.ticks()
    for i in 1..ticks.size {
      expect ticks[i].position - ticks[i - 1].position >= least_gap
    }

    for stage, stretch in timeline.stretches {
      expect ticks.any(tick => timeline.instant_at(tick.position).stage == stage)
      for run in runs {
        (handed, drawn) = (run.courses[stage].start, run.courses[stage].yields_at(stretch.first))
        expect drawn.a.is_near(handed.a, 1e-4) and drawn.b.is_near(handed.b, 1e-4)
      }
    }

    expect ticks.all(tick => tick.label.char_count() <= 7)
  }
}
