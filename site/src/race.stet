// Who's ahead all through a run. From any mixture but pure R, the lead can change twice in a stage.
import ./experiment { Experiment, Run }
import ./kinetics { no_time }
import ./landscape { Product }
import ./mixture { Mixture, Yields }
import ./verdict { early_leader, high_point, winner }

// The product that's ahead as the run gets going, or none if they tie.
pub fn first_leader(chosen: Experiment) -> Product? {
  // From R, it's the one with the lower climb in the first stage.
  claim every product: Product {
    spec ours = chosen.landscape.hill(product)
    spec theirs = chosen.landscape.hill(product.rival())
    (result == product)
      == if chosen.procedure.start != :reactant {
        chosen.procedure.start == product.substance
      } else if chosen.procedure.conditions(0).has_catalysts {
        ours.pass < theirs.pass
      } else {
        ours.peak < theirs.peak
      }
  }

  match chosen.procedure.start {
    :a => Product.a
    :b => Product.b
    :reactant => early_leader(chosen.setup(0).landscape)
  }
}

// From this time in this stage, a product is ahead, or with none they're level.
pub data Spell { product: Product?, stage: Int, seconds: F64 }

// Products are hardly ever exactly level, so within a thousandth of each other counts as level.
fn margin(yields: Yields, product: Product) -> F64 {
  0.999 * yields.of(product) - yields.of(product.rival())
}

pub fn spells(run: Run) -> List<Spell> {
  claim result.first() is some(spell) and spell.product == first_leader(run.experiment)
  claim result.last() is some(spell) and spell.product == winner(run.experiment.landscape.valleys)

  var found: List<Spell> = [Spell { product: first_leader(run.experiment), stage: 0, seconds: 0.0 }]
  for change in changes(run) { note(edit found, run, change) }

  stage = run.experiment.procedure.last_stage()
  product = winner(run.experiment.landscape.valleys)
  note(edit found, run, Spell { product, stage, seconds: run.seconds_in(stage) })
  found
}

// Each time that either product gains or loses its margin.
fn changes(run: Run) -> List<Spell> {
  var found = List<Spell>()
  for stage, course in run.courses {
    times = Product.all.flat_map(
      product => course.crossings(run.seconds_in(stage), yields => margin(yields, product))
    )
    for seconds in times.sorted_by(time => time.ordered_bits()) {
      product = Product.all.first_where(it => margin(course.yields_at(seconds), it) > 0.0)
      found.push(Spell { product, stage, seconds })
    }
  }

  found
}

// One product can't pass the other without being level for a moment. That's no tie, unless it lasts
// while the stage's clock doubles, or into another stage.
fn note(edit found: List<Spell>, run: Run, next: Spell) {
  proved require found.size > 0

  claim found.size > 0 and found[0].product == old found[0].product
  claim found[found.size - 1].product == next.product

  last = found[found.size - 1]
  if next.product == last.product { return }
  is_brief = last.stage == next.stage and next.seconds < 2.0 * last.seconds
  if next.product is some(by)
      and last.product is none
      and is_brief
      and found.size > 1
      and found[found.size - 2].product == by.rival() {
    found[found.size - 1] = Spell { ..next, seconds: passing(run, by, last, next).seconds }
  } else {
    found.push(next)
  }
}

// The time is 0 if they're exactly level when the stage begins.
pub data Overtaking { by: Product, stage: Int, seconds: F64 }

// The moment in a tie when the product that comes out of it ahead passes the other.
fn passing(run: Run, by: Product, tie: Spell, lead: Spell) -> Overtaking {
  var stage = lead.stage
  while stage > tie.stage {
    handed = run.courses[stage].start
    ratio = handed.of(by) / handed.of(by.rival())
    if ratio.is_near(1.0, 1e-9) { return Overtaking { by, stage, seconds: 0.0 } }
    if ratio < 1.0 { break }
    stage -= 1
  }

  from = if stage == tie.stage { tie.seconds } else { no_time }
  until = if stage == lead.stage { lead.seconds } else { run.seconds_in(stage) }
  seconds = run.courses[stage].time_between(from, until, it => it.of(by) > it.of(by.rival()))
  Overtaking { by, stage, seconds }
}

// The first time that a product takes the lead after the other has had it.
pub fn overtaking(run: Run) -> Overtaking? {
  all = spells(run)
  by = (try all.filter_map(spell => spell.product).first()).rival()
  at = try all.find_where(spell => spell.product == by)
  if all[at - 1].product is none { return passing(run, by, all[at - 1], all[at]) }
  Overtaking { by, stage: all[at].stage, seconds: all[at].seconds }
}

// The mixture when there's the most of a product before it's overtaken.
pub fn peak_before(run: Run, passed: Overtaking) -> Mixture {
  leader = passed.by.rival()
  var best = high_point(run.courses[passed.stage], leader, passed.seconds)
  for stage in 0..passed.stage {
    peak = high_point(run.courses[stage], leader, run.seconds_in(stage))
    if peak.tenths.of(leader.substance) > best.tenths.of(leader.substance) { best = peak }
  }

  best
}
