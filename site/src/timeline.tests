import ./helpers { Sketch, extreme_setups, scattered_setups }
import ./kinetics { setup_of }
import ./plain_chemistry { plain_run }

fn labels(setup: Setup) -> Text {
  Timeline.covering([Course(setup)]).ticks().map(tick => tick.label).join(", ")
}

test "the axis holds still for everyday reactions, and grows for others" {
  expect labels(setup_of((-20, 65, 0, 80, -30))) == "1 µs, 1 ms, 1 s, 1 min, 1 hour, 1 year"
  expect labels(setup_of((-10, 70, 0, 75, -20))) == "1 µs, 1 ms, 1 s, 1 min, 1 hour, 1 year"
  expect labels(setup_of((-50, 0, 0, 100, -50), celsius: -80))
    == "1 ps, 1 µs, 1 s, 1 year, 10⁶ yr, 10¹² yr, 10¹⁸ yr"
}

test "each power of ten takes the same room" {
  timeline = Timeline { first: 1e-6, last: 1e8 }
  expect timeline.position_of(10.0).is_near(0.5, 1e-12)
  expect timeline.seconds_at(0.5).is_near(10.0, 1e-9)
  expect timeline.position_of(1e-9) == 0.0 and timeline.position_of(1e9) == 1.0
}

test "the curves stay in their box, and add up to its height" (sketch: Sketch) {
  course = Course(sketch.setup())
  var totals = List.filled(samples + 1, 0.0)
  for substance in Substance.all {
    for i, point in Timeline.covering([course]).curve(course, substance).words().list() {
      y = (point.cut(',').1 else "").to_float() else panic("not a point")
      expect 0.0 <= y <= 100.0
      totals[i] += 100.0 - y
    }
  }

  expect totals.all(total => total.is_near(100.0, 0.016))
}

// Products count as level once they're within a thousandth of each other's amount.
fn check_leads(setup: Setup) {
  timeline = Timeline.covering([Course(setup)])
  leads = timeline.leads(setup)
  expect leads.all(lead => lead.length > 0.01)
  expect (leads[0].length + (leads.get(1)?.length else 0.0)).is_near(1.0, 1e-12)
  for (seconds, [a, _, b]) in plain_run(setup) {
    if seconds < timeline.first { continue }
    lead = if timeline.position_of(seconds) <= leads[0].length { leads[0] } else { leads[1] }
    match lead.product {
      some(:a) => expect b < 0.9991 * a or (b < a and leads.last()?.product is not none)
      some(:b) => expect a < 0.9991 * b or (a < b and leads.last()?.product is not none)
      none => expect min(a, b) > 0.9989 * max(a, b)
    }
  }
}

test "the band says who's ahead in a plain model, at every time" {
  for setup in extreme_setups() + scattered_setups(2000) { check_leads(setup) }
}
