// The chart's time axis, and the curves that are drawn along it. Each stage has an equal stretch of
// the axis, with a logarithmic clock of its own.
import ./experiment { Run }
import ./figures { duration, superscript, year }
import ./instant { Instant, very_start }
import ./landscape { Product, Substance }
import ./mixture { Mixture }
import ./race { Spell, first_leader, spells }
import ./terrain { Point }
import ./verdict { ending }

// The first and last times on a stage's clock, in seconds.
data Stretch { first: F64, last: F64 }

// A position along a stretch, or along the whole axis, is from 0 to 1.
fn Stretch.seconds_at(self, position: F64) -> F64 { @first * (@last / @first).pow(position) }

fn Stretch.position_of(self, seconds: F64) -> F64 {
  ((seconds / @first).ln() / (@last / @first).ln()).clamp(0.0, 1.0)
}

pub type Timeline { stretches: List<Stretch> }

// A stretch only grows past a microsecond and a few years if a run needs it to. So it mostly holds
// still while a hill is dragged, and it's the curves that slide.
pub fn Timeline.covering(run: Run, uncatalyzed: Run) -> Timeline {
  claim result.stretches.size == run.courses.size

  stretches = List.filled_by(run.courses.size, stage => {
    (one, other) = (run.courses[stage], uncatalyzed.courses[stage])
    settled = max(1e8, max(one.fully_settled(), other.fully_settled()))
    Stretch {
      first: min(1e-6, min(one.first_stirring(), other.first_stirring())),
      last: run.experiment.procedure.length(stage)?.seconds() else settled,
    }
  })

  Timeline { stretches }
}

// So the flask at the end of the axis depends on neither the hills nor how it got there.
pub proof fn the_flask_ends_as_the_verdict_says(run: Run, timeline: Timeline) {
  require timeline.stretches.size == run.courses.size

  claim Mixture(timeline.instant_at(1.0).yields(run)) == ending(run.experiment.last_setup()).mixture
  claim timeline.instant_at(1.0).elapsed is :equilibrium
}

// The axis has no zero and no infinity, so its two ends stand for those.
pub fn Timeline.instant_at(self, position: F64) -> Instant {
  last = @stretches.size - 1
  if position <= 0.0 { return very_start }
  if position >= 1.0 { return Instant { stage: last, elapsed: :equilibrium } }
  across = position * F64(@stretches.size)
  stage = (across.ceil() - 1.0).to_int() else panic("a position is a number")
  (stretch, part) = (@stretches[stage], across - F64(stage))
  Instant {
    stage,
    elapsed: :after(if part < 1.0 { stretch.seconds_at(part) } else { stretch.last }),
  }
}

fn Timeline.position(self, stage: Int, part: F64) -> F64 {
  (F64(stage) + part) / F64(@stretches.size)
}

pub fn Timeline.locate(self, moment: Instant) -> F64 {
  @position(moment.stage, match moment.elapsed {
    :start => 0.0
    :after(seconds) => @stretches[moment.stage].position_of(seconds)
    :equilibrium => 1.0
  })
}

// A part of the axis, and the product that there's more of in it, or none if they're level.
pub data Lead { product: Product?, length: F64 }

// Who's ahead along the axis, from its start to its end.
pub fn Timeline.leads(self, run: Run) -> List<Lead> {
  // The axis ends at equilibrium, so no hill has a say in who's ahead there.
  claim result.last() is some(lead) and lead.product == ending(run.experiment.last_setup()).winner
  claim result.first() is some(lead) and lead.product == first_leader(run.experiment)

  all = spells(run)
  List.filled_by(all.size, i => {
    end = if all.get(i + 1) is some(next) { @start_of(next) } else { 1.0 }
    Lead { product: all[i].product, length: end - @start_of(all[i]) }
  })
}

fn Timeline.start_of(self, spell: Spell) -> F64 {
  @locate(Instant { stage: spell.stage, elapsed: :after(spell.seconds) })
}

pub data Tick { label: Text, position: F64 }

// The times that are worth a label, with those that matter most first.
const landmarks: List<(Text, F64)> = [
  ("1 s", 1.0), ("1 year", year), ("1 hour", 3600.0), ("1 ms", 1e-3), ("1 min", 60.0),
  ("1 µs", 1e-6), ("1 ns", 1e-9), ("1 ps", 1e-12), ("1 fs", 1e-15), ("1 day", 86_400.0),
] + List.filled_by(8, i => ("10{superscript(3 * i + 3)} yr", year * 1000.0.powi(i + 1)))

// Labels that are closer than this would touch on a phone.
const least_gap = 0.125

pub fn Timeline.ticks(self) -> List<Tick> {
  List.filled_by(@stretches.size, stage => @ticks_in(stage)).flat_map(ticks => ticks)
}

fn Timeline.ticks_in(self, stage: Int) -> List<Tick> {
  stretch = @stretches[stage]

  // A label keeps clear of the next stretch, so that it's plain which clock it's on.
  left = if stage == 0 { 0.0 } else { @position(stage, 0.0) + least_gap / 2.0 }
  right = if stage == @stretches.size - 1 { 1.0 } else { @position(stage, 1.0) - least_gap / 2.0 }

  var ticks = List<Tick>()
  for (label, seconds) in landmarks {
    position = @position(stage, stretch.position_of(seconds))
    is_crowded = ticks.any(tick => (tick.position - position).abs() < least_gap)
    if stretch.first <= seconds <= stretch.last and left <= position <= right and not is_crowded {
      ticks.push(Tick { label, position })
    }
  }

  // A short stretch may have no room for a landmark.
  if ticks.is_empty() {
    middle = 10.0.pow(stretch.seconds_at(0.5).log10().floor())
    ticks.push(Tick {
      label: duration(middle),
      position: @position(stage, stretch.position_of(middle)),
    })
  }

  ticks.sorted_by(tick => tick.position.ordered_bits())
}

const samples = 240

// A substance's amount over time, as the points of a line in a box that's 100 by 100.
pub fn Timeline.curve(self, run: Run, substance: Substance) -> Text {
  count = if @stretches.size == 1 { samples } else { samples / 2 }
  var points = List<Text>()
  for stage, stretch in @stretches {
    // A later stage carries on from the last point of the one before.
    for i in min(stage, 1)..=count {
      part = F64(i) / F64(count)
      fraction = run.courses[stage].yields_at(stretch.seconds_at(part)).fraction(substance)
      points.push(Point { x: 100.0 * @position(stage, part), y: 100.0 * (1.0 - fraction) }.text())
    }
  }

  points.join(" ")
}
