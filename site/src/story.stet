// The words that explain who leads, who wins, and why.
import ./figures { duration, two_figures, year }
import ./kinetics { Course, Setup, boltzmann }
import ./landscape { Product }
import ./verdict { early_leader, ending, high_point, overtaking, settling_time }

pub fn headline(setup: Setup) -> Text {
  match (early_leader(setup.landscape), ending(setup).winner) {
    (some(first), some(last)) if first == last =>
      "{first.letter} forms first, and wins in the end too."
    (some(first), some(last)) => "{first.letter} forms first, but {last.letter} wins in the end."
    (some(first), none) => "{first.letter} forms first, but it ends in a tie."
    (none, some(last)) => "They start level, but {last.letter} wins in the end."
    (none, none) => "It's a dead heat from start to finish."
  }
}

// How many times more likely something is, for being this many kJ/mol lower.
pub fn advantage(setup: Setup, drop: Int) -> Text { two_figures(boltzmann(-drop, setup.celsius)) }

// The run with no catalyst comes last, since whatever followed it would seem to be about it.
pub fn why_it_leads(setup: Setup) -> Text {
  [lead(setup), lead_lost(setup), catalysts_part(setup)].filter_map(part => part).join(" ")
}

fn lead(setup: Setup) -> Text? {
  leader = early_leader(setup.landscape)
    else return "The two climbs are equal, so A and B start to form at the same rate."
  drop = setup.landscape.hill(leader.rival()).pass - setup.landscape.hill(leader).pass
  "The climb to {leader.letter} is {drop} kJ/mol lower, so it forms "
    + "{advantage(setup, drop)} times as fast as {leader.rival().letter}."
}

fn catalysts_part(setup: Setup) -> Text? {
  unaided = early_leader(setup.landscape.without_catalysts())
  if unaided == early_leader(setup.landscape) { return none }
  product = unaided else return "With no catalyst, they'd start level."
  "With no catalyst, {product.letter} would lead."
}

fn lead_lost(setup: Setup) -> Text? {
  passing = try overtaking(setup)
  leader = passing.by.rival()
  peak = high_point(Course(setup), leader, passing.seconds)
  overtakes = "{passing.by.letter} overtakes it after {duration(passing.seconds)}."
  if peak.tenths.of(leader.substance) == 0 {
    return "But {leader.letter} falls back too readily to build up, and {overtakes}"
  }

  "{leader.letter} reaches {peak.percent(leader.substance)}, but {overtakes}"
}

pub fn why_it_wins(setup: Setup) -> Text {
  [win(setup), reactants_part(setup), wait_for_it(setup)].filter_map(part => part).join(" ")
}

fn win(setup: Setup) -> Text? {
  winner: Product = ending(setup).winner
    else return "The two valleys are equally deep, so there's as much A as B, whatever the hills."
  valleys = setup.landscape.valleys
  drop = valleys.energy(winner.rival().substance) - valleys.energy(winner.substance)
  "Valley {winner.letter} is {drop} kJ/mol deeper, so there's {advantage(setup, drop)} times as "
    + "much {winner.letter} as {winner.rival().letter}, whatever the hills."
}

fn reactants_part(setup: Setup) -> Text? {
  valleys = setup.landscape.valleys
  if valleys.reactant >= min(valleys.a, valleys.b) { return none }
  "But valley R is deeper still, so neither product is favorable."
}

const age_of_universe = 13.8e9 * year

fn wait_for_it(setup: Setup) -> Text? {
  seconds = try settling_time(Course(setup))
  aside = if seconds > age_of_universe {
    ", which is longer than the universe has existed"
  } else {
    ""
  }

  "Getting within 1% of equilibrium takes {duration(seconds)}{aside}."
}
