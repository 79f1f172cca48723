// The words that explain who leads, who wins, and why.
import ./experiment { Run }
import ./figures { duration, two_figures, year }
import ./kinetics { Setup, boltzmann }
import ./landscape { Product }
import ./race { Overtaking, first_leader, overtaking, peak_before, spells }
import ./verdict { early_leader, ending, settling_time }

pub fn headline(run: Run) -> Text {
  is_from_reactant = run.experiment.procedure.start == :reactant
  match (first_leader(run.experiment), ending(run.experiment.last_setup()).winner) {
    (some(first), last) if not is_from_reactant =>
      "The flask starts as {first.letter}, {fate_of_head_start(first, last)}."
    (some(first), some(last)) if first == last =>
      "{first.letter} forms first, and wins in the end too."
    (some(first), some(last)) => "{first.letter} forms first, but {last.letter} wins in the end."
    (some(first), none) => "{first.letter} forms first, but it ends in a tie."
    (none, some(last)) => "They start level, but {last.letter} wins in the end."
    (none, none) if spells(run).size > 1 => "They start level and part, but it ends in a tie."
    (none, none) => "It's a dead heat from start to finish."
  }
}

fn fate_of_head_start(first: Product, winner: Product?) -> Text {
  last = winner else return "but it ends in a tie"
  "{if first == last { "and" } else { "but" }} {last.letter} wins in the end"
}

// How many times more likely something is, for being this many kJ/mol lower.
pub fn advantage(setup: Setup, drop: Int) -> Text { two_figures(boltzmann(-drop, setup.celsius)) }

// The run with no catalyst comes last, since whatever followed it would seem to be about it.
pub fn why_it_leads(run: Run) -> Text {
  if run.experiment.procedure.start != :reactant { return head_start(run) }
  [lead(run), lead_lost(run), catalysts_part(run.experiment.setup(0))]
    .filter_map(part => part)
    .join(" ")
}

fn head_start(run: Run) -> Text {
  letter = run.experiment.procedure.start.letter
  opening = "The flask starts as pure {letter}"
  if overtaking(run) is some(passing) {
    return "{opening}, but {passing.by.letter} overtakes {letter} {time_of(passing, run)}."
  }

  if spells(run).size == 1 { "{opening}, and {letter} is ahead throughout." } else { "{opening}." }
}

fn lead(run: Run) -> Text? {
  setup = run.experiment.setup(0)
  the = if run.experiment.procedure.has_several() { "In stage 1, the" } else { "The" }
  leader = early_leader(setup.landscape)
    else return "{the} two climbs are equal, so A and B start to form at the same rate."
  drop = setup.landscape.hill(leader.rival()).pass - setup.landscape.hill(leader).pass
  "{the} climb to {leader.letter} is {drop} kJ/mol lower, so it forms "
    + "{advantage(setup, drop)} times as fast as {leader.rival().letter}."
}

fn catalysts_part(setup: Setup) -> Text? {
  unaided = early_leader(setup.landscape.without_catalysts())
  if unaided == early_leader(setup.landscape) { return none }
  product = unaided else return "With no catalyst, they'd start level."
  "With no catalyst, {product.letter} would lead."
}

fn lead_lost(run: Run) -> Text? {
  passing = try overtaking(run)
  leader = passing.by.rival()
  peak = peak_before(run, passing)
  overtakes = "{passing.by.letter} overtakes it {time_of(passing, run)}."
  if peak.tenths.of(leader.substance) > 0 {
    "{leader.letter} reaches {peak.percent(leader.substance)}, but {overtakes}"
  } else if passing.stage == 0 {
    "But {leader.letter} falls back too readily to build up, and {overtakes}"
  } else {
    // It may only have been short of time.
    "But there's hardly any {leader.letter} when {overtakes}"
  }
}

fn time_of(passing: Overtaking, run: Run) -> Text {
  if not run.experiment.procedure.has_several() { return "after {duration(passing.seconds)}" }
  stage = "stage {passing.stage + 1}"
  if passing.seconds < 1e-15 {
    "as {stage} begins"
  } else {
    "{duration(passing.seconds)} into {stage}"
  }
}

pub fn why_it_wins(run: Run) -> Text {
  setup = run.experiment.last_setup()
  [win(setup), reactants_part(setup), wait_for_it(run)].filter_map(part => part).join(" ")
}

fn win(setup: Setup) -> Text? {
  winner: Product = ending(setup).winner
    else return "The two valleys are equally deep, so there's as much A as B, whatever the hills."
  valleys = setup.landscape.valleys
  drop = valleys.energy(winner.rival().substance) - valleys.energy(winner.substance)
  "Valley {winner.letter} is {drop} kJ/mol deeper, so there's {advantage(setup, drop)} times as "
    + "much {winner.letter} as {winner.rival().letter}, whatever the hills."
}

fn reactants_part(setup: Setup) -> Text? {
  valleys = setup.landscape.valleys
  if valleys.reactant >= min(valleys.a, valleys.b) { return none }
  "But valley R is deeper still, so neither product is favorable."
}

const age_of_universe = 13.8e9 * year

fn wait_for_it(run: Run) -> Text? {
  seconds = try settling_time(run.last_course())
  aside = if seconds > age_of_universe {
    ", which is longer than the universe has existed"
  } else {
    ""
  }

  stages = run.experiment.procedure.size()
  since = if stages > 1 { " from the start of stage {stages}" } else { "" }
  "Getting within 1% of equilibrium takes {duration(seconds)}{since}{aside}."
}
