// The chart's time axis, which is logarithmic, and the curves that are drawn along it.
import ./figures { duration, superscript, year }
import ./kinetics { Course, Setup }
import ./landscape { Product, Substance }
import ./mixture { Mixture, Yields }
import ./terrain { Point }
import ./verdict { early_leader, ending, turning_point, winner }

// The first and last times on the axis, in seconds.
pub data Timeline { first: F64, last: F64 }

// The axis only grows past a microsecond and a few years if a run needs it to. So it mostly holds
// still while a hill is dragged, and it's the curves that slide.
pub fn Timeline.covering(courses: [Course]) -> Timeline {
  var timeline = Timeline { first: 1e-6, last: 1e8 }
  for course in courses {
    timeline.first = min(timeline.first, course.first_stirring())
    timeline.last = max(timeline.last, course.fully_settled())
  }

  timeline
}

// A position along the axis is from 0 to 1.
pub fn Timeline.seconds_at(self, position: F64) -> F64 { @first * (@last / @first).pow(position) }

pub fn Timeline.position_of(self, seconds: F64) -> F64 {
  ((seconds / @first).ln() / (@last / @first).ln()).clamp(0.0, 1.0)
}

// A moment in a run. The axis has no zero and no infinity, so its two ends stand for those.
pub type Instant = start | after(seconds: F64) | equilibrium

pub fn Instant.yields(self, course: Course) -> Yields {
  match self {
    :start => Yields { a: 0.0, b: 0.0 }
    :after(seconds) => course.yields_at(seconds)
    :equilibrium => course.settled
  }
}

// So the flask at the end of the axis doesn't depend on the hills either.
pub proof fn the_flask_ends_as_the_verdict_says(setup: Setup, timeline: Timeline) {
  claim Mixture(Instant.equilibrium.yields(Course(setup))) == ending(setup).mixture
  claim timeline.instant_at(1.0) is :equilibrium
}

pub fn Instant.label(self) -> Text {
  match self {
    :start => "At the start"
    :after(seconds) => "After {duration(seconds)}"
    :equilibrium => "At equilibrium"
  }
}

pub fn Timeline.instant_at(self, position: F64) -> Instant {
  if position <= 0.0 { return :start }
  if position >= 1.0 { :equilibrium } else { :after(@seconds_at(position)) }
}

pub fn Timeline.locate(self, instant: Instant) -> F64 {
  match instant {
    :start => 0.0
    :after(seconds) => @position_of(seconds)
    :equilibrium => 1.0
  }
}

// A stretch of the axis, and the product that there's more of in it, or none if they're level.
pub data Lead { product: Product?, length: F64 }

// Who's ahead along the axis, from its start to its end.
pub fn Timeline.leads(self, setup: Setup) -> List<Lead> {
  // The axis ends at equilibrium, so no hill has a say in who's ahead there.
  claim result.last() is some(lead) and lead.product == ending(setup).winner
  claim result.first() is some(lead) and lead.product == early_leader(setup.landscape)

  (first, last) = (early_leader(setup.landscape), winner(setup.landscape.valleys))
  seconds = turning_point(setup) else return [Lead { product: last, length: 1.0 }]
  split = @position_of(seconds)
  [Lead { product: first, length: split }, Lead { product: last, length: 1.0 - split }]
}

pub data Tick { key label: Text, position: F64 }

// The times that are worth a label, with those that matter most first.
const landmarks: List<(Text, F64)> = [
  ("1 s", 1.0), ("1 year", year), ("1 hour", 3600.0), ("1 ms", 1e-3), ("1 min", 60.0),
  ("1 µs", 1e-6), ("1 ns", 1e-9), ("1 ps", 1e-12), ("1 fs", 1e-15), ("1 day", 86_400.0),
] + List.filled_by(8, i => ("10{superscript(3 * i + 3)} yr", year * 1000.0.powi(i + 1)))

// Labels that are closer than this would touch on a phone.
const least_gap = 0.125

pub fn Timeline.ticks(self) -> List<Tick> {
  var ticks = List<Tick>()
  for (label, seconds) in landmarks {
    position = @position_of(seconds)
    is_crowded = ticks.any(tick => (tick.position - position).abs() < least_gap)
    if @first <= seconds <= @last and not is_crowded { ticks.push(Tick { label, position }) }
  }

  ticks.sorted_by(tick => tick.position.ordered_bits())
}

const samples = 240

// A substance's amount over time, as the points of a line in a box that's 100 by 100.
pub fn Timeline.curve(self, course: Course, substance: Substance) -> Text {
  points = List.filled_by(samples + 1, i => {
    position = F64(i) / F64(samples)
    fraction = course.yields_at(@seconds_at(position)).fraction(substance)
    Point { x: 100.0 * position, y: 100.0 * (1.0 - fraction) }.text()
  })

  points.join(" ")
}
