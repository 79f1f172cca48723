// An experiment as a short piece of text, to keep in the page's address. One stage from R is the
// heights and then the temperature, as in "…_25". Any other procedure is written out after the
// heights, as in "…~R~-80_in_1_hours~40_out", where "in" and "out" are for the catalysts.
import ./experiment { Experiment }
import ./figures { TimeUnit }
import ./kinetics { Celsius }
import ./landscape { Energy, Hill, Landscape, Substance, Valleys }
import ./procedure { Conditions, Count, Length, LengthUnit, Procedure, TimedStage, most_stages }

pub fn write(chosen: Experiment) -> Text {
  (heights, plan) = (write_landscape(chosen.landscape), chosen.procedure)
  if plan.is_plain() {
    "{heights}_{plan.last.celsius}"
  } else {
    "{heights}~{write_procedure(plan)}"
  }
}

// Anyone can edit an address, so this gives none for whatever doesn't keep the rules.
pub fn read(text: Str) -> Experiment? {
  if text.cut('~') is (heights, some(plan)) {
    return Experiment {
      landscape: try read_landscape(heights),
      procedure: try read_procedure(plan),
    }
  }

  (heights, some(celsius)) = text.cut_last('_') else return none
  Experiment {
    landscape: try read_landscape(heights),
    procedure: Procedure.plain(try read_celsius(celsius)),
  }
}

pub fn is_only_procedure_broken(text: Str) -> Bool {
  text.cut('~') is (heights, some(plan))
    and read_landscape(heights) is not none
    and read_procedure(plan) is none
}

fn write_landscape(written: Landscape) -> Text {
  claim read_landscape(result) == written and not result.has('~')

  Landscape { valleys, hill_a, hill_b } = written
  heights: List<Int> = [
    valleys.a,
    hill_a.peak,
    hill_a.pass,
    valleys.reactant,
    hill_b.peak,
    hill_b.pass,
    valleys.b,
  ]
  heights.map(height => "{height}").join("_")
}

fn read_landscape(text: Str) -> Landscape? {
  [a, peak_a, pass_a, reactant, peak_b, pass_b, b] = text.split('_').list() else return none
  valleys = Valleys { a: try energy(a), reactant: try energy(reactant), b: try energy(b) }
  hill_a = Hill { peak: try energy(peak_a), pass: try energy(pass_a) }
  hill_b = Hill { peak: try energy(peak_b), pass: try energy(pass_b) }
  Landscape.of(valleys, hill_a, hill_b)
}

fn energy(text: Str) -> Energy? { Energy.of(try text.to_int()) }

fn read_celsius(text: Str) -> Celsius? { Celsius.of(try text.to_int()) }

fn write_procedure(plan: Procedure) -> Text {
  claim read_procedure(result) == plan

  "{plan.start.letter}~{write_stages(plan.timed, plan.last)}"
}

fn read_procedure(text: Str) -> Procedure? {
  (letter, some(stages)) = text.cut('~') else return none
  start = try Substance.all.first_where(substance => substance.letter == letter)
  (timed, last) = try read_stages(stages, most_stages)
  Procedure { start, timed, last }
}

fn write_stages(timed: [TimedStage], last: Conditions) -> Text {
  claim every room in timed.size + 1..=most_stages {
    read_stages(result, room) is some(stages) and stages.0 == timed and stages.1 == last
  }

  first = timed.first() else return write_conditions(last)
  "{write_timed(first)}~{write_stages(timed[1..], last)}"
}

// Gives none if there are more stages than there's room for.
fn read_stages(text: Str, room: Int) -> (List<TimedStage>, Conditions)? {
  claim if result is some(stages) { stages.0.size < room }

  if room < 1 { return none }
  (first, some(rest)) = text.cut('~') else return ([], try read_conditions(text))
  (timed, last) = try read_stages(rest, room - 1)
  ([try read_timed(first)] + timed, last)
}

fn write_timed(stage: TimedStage) -> Text {
  claim read_timed(result) == stage and not result.has('~')

  "{write_conditions(stage.conditions)}_{stage.length.count}_{stage.length.unit.name}"
}

fn read_timed(text: Str) -> TimedStage? {
  (rest, some(unit)) = text.cut_last('_') else return none
  (conditions, some(count)) = rest.cut_last('_') else return none
  length = Length { count: try Count.of(try count.to_int()), unit: try read_unit(unit) }
  TimedStage { conditions: try read_conditions(conditions), length }
}

fn read_unit(text: Str) -> LengthUnit? { LengthUnit.of(try TimeUnit.from_name(text)) }

fn write_conditions(conditions: Conditions) -> Text {
  claim read_conditions(result) == conditions and not result.has('~')

  if conditions.has_catalysts { "{conditions.celsius}_in" } else { "{conditions.celsius}_out" }
}

fn read_conditions(text: Str) -> Conditions? {
  (celsius, some(catalysts)) = text.cut('_') else return none
  if catalysts != "in" and catalysts != "out" { return none }
  Conditions { celsius: try read_celsius(celsius), has_catalysts: catalysts == "in" }
}

pub proof fn a_link_reads_back(chosen: Experiment) { claim read(write(chosen)) == chosen }
