import ./experiment { Experiment }
import ./helpers {
  all_sorts_of_experiments, close_races, extreme_setups, scattered_setups, staged, timed,
}
import ./kinetics { setup_of }
import ./plain_chemistry { plain_run, plain_stages }

fn run_of(setup: Setup) -> Run { Run(Experiment.plain(setup)) }

test "the headline has words for every outcome" {
  expect headline(run_of(setup_of((-30, 80, 0, 65, -20))))
    == "B forms first, but A wins in the end."
  expect headline(run_of(setup_of((-30, 65, 0, 80, -20))))
    == "A forms first, and wins in the end too."
  expect headline(run_of(setup_of((-20, 65, 0, 80, -20)))) == "A forms first, but it ends in a tie."
  expect headline(run_of(setup_of((-20, 70, 0, 70, -30))))
    == "They start level, but B wins in the end."
  expect headline(run_of(setup_of((-20, 70, 0, 70, -20))))
    == "It's a dead heat from start to finish."
}

test "a leader that never builds up isn't said to reach anything" {
  expect why_it_leads(run_of(setup_of((30, 50, 0, 80, -30))))
    == "The climb to A is 30 kJ/mol lower, so it forms 1.8×10⁵ times as fast as B. "
      + "But A falls back too readily to build up, and B overtakes it after 93 µs."
}

// A is at 12.5% when B passes it, and only later goes on up to 18.3%.
test "a leader isn't said to reach an amount that it only has after it's overtaken" {
  expect why_it_leads(run_of(setup_of((4, 62, 0, 63, -10), celsius: 199)))
    .ends_with("A reaches 12.5%, but B overtakes it after 140 ns.")
}

test "a winner that's uphill of the reactant isn't called favorable" {
  expect why_it_wins(run_of(setup_of((30, 50, 0, 80, 25))))
    == "Valley B is 5 kJ/mol deeper, so there's 7.5 times as much B as A, whatever the hills. "
      + "But valley R is deeper still, so neither product is favorable."
}

test "a very long wait is put in perspective" {
  expect why_it_wins(run_of(setup_of((-40, 65, 0, 100, -40), celsius: -80)))
    .ends_with("takes 1.1×10¹⁸ years, which is longer than the universe has existed.")
}

test "every extreme can be explained, and so can what's in between" {
  for setup in extreme_setups() + scattered_setups(2000) {
    expect why_it_leads(run_of(setup)).ends_with(".") and why_it_wins(run_of(setup)).ends_with(".")
  }
}

// The words about the run on show. A reader takes all that follows "With no catalyst" to be about
// the other run.
fn told_of_this_run(setup: Setup) -> Text {
  why_it_leads(run_of(setup)).cut_text("With no catalyst").0
}

// The percentage that a product is said, by name, to reach. It's 0 if it's said not to build up.
fn said_to_reach(setup: Setup, product: Product) -> F64? {
  words = told_of_this_run(setup)
  if words.contains("{product.letter} falls back too readily") { return 0.0 }
  rest = try words.cut_text("{product.letter} reaches ").1
  rest.cut('%').0.to_float()
}

test "nothing follows the sentence about the run with no catalyst" {
  for setup in scattered_setups(2000) {
    rest = why_it_leads(run_of(setup)).cut_text("With no catalyst").1 else continue
    expect [", A would lead.", ", B would lead.", ", they'd start level."].has(rest)
  }
}

test "a leader is said, by name, to reach the most that a plain model gives it while it leads" {
  for setup in scattered_setups(400) + close_races(400) {
    rival = overtaking(run_of(setup))?.by else continue
    (ours, theirs) = (Int(rival.rival().substance), Int(rival.substance))
    run = List.filled_by(16, i => plain_run(setup, offset: F64(i) / 16.0)).flat_map(part => part)
    moments = run.sorted_by(((seconds, _)) => seconds.ordered_bits()).map(((_, amounts)) => amounts)
    passed =
      moments.find_where(amounts => amounts[theirs] > amounts[ours]) else panic("it's passed")

    // The lead is lost between two of the model's moments.
    percents = moments.map(amounts => 100.0 * amounts[ours])
    (least, most) = (highest(percents[..passed]), highest(percents[..passed + 1]))
    expect said_to_reach(setup, rival.rival()) is some(said) and least - 0.2 <= said <= most + 0.2
    expect said_to_reach(setup, rival) is none
    expect told_of_this_run(setup).contains("{rival.letter} overtakes it")
  }
}

fn highest(numbers: [F64]) -> F64 { numbers.max() else panic("there are none") }

test "the run on show is told first, by name, and the run with no catalyst last" {
  on_show = "The climb to B is 10 kJ/mol lower, so it forms 56 times as fast as A. "
    + "B reaches 98.2%, but A overtakes it after 1.4 minutes."
  expect why_it_leads(run_of(setup_of((-30, 65, 0, 80, -20)).moved(:catalyst(:b), 55)))
    == "{on_show} With no catalyst, A would lead."
  expect why_it_leads(run_of(setup_of((-30, 65, 0, 65, -20)).moved(:catalyst(:b), 55)))
    == "{on_show} With no catalyst, they'd start level."
}

const warm_butadiene = setup_of((-45, 45, 0, 47, -50), celsius: 40)

test "the early leader goes by the first stage, and the winner and the wait by the last" {
  run = Run(staged(warm_butadiene, [timed(-80, 1, :hours)]))
  expect why_it_leads(run)
    == "In stage 1, the climb to A is 2 kJ/mol lower, so it forms 3.5 times as fast as B. "
      + "A reaches 77.6%, but B overtakes it 4.0 minutes into stage 2."
  expect why_it_wins(run)
    == "Valley B is 5 kJ/mol deeper, so there's 6.8 times as much B as A, whatever the hills. "
      + "Getting within 1% of equilibrium takes 30 minutes from the start of stage 2."
}

test "from A or B, the words say what the flask starts as" {
  from_a = Run(staged(warm_butadiene, [], start: :a))
  expect headline(from_a) == "The flask starts as A, but B wins in the end."
  expect why_it_leads(from_a) == "The flask starts as pure A, but B overtakes A after 6.2 minutes."

  from_b = Run(staged(warm_butadiene, [], start: :b))
  expect headline(from_b) == "The flask starts as B, and B wins in the end."
  expect why_it_leads(from_b) == "The flask starts as pure B, and B is ahead throughout."

  tied = Run(staged(setup_of((-20, 65, 0, 80, -20)), [], start: :b))
  expect headline(tied) == "The flask starts as B, but it ends in a tie."
  expect why_it_leads(tied) == "The flask starts as pure B."
}

test "it's no dead heat if a late catalyst parts the products for a while" {
  setup = setup_of((-20, 70, 0, 70, -20)).moved(:catalyst(:b), 55)
  expect headline(Run(staged(setup, [timed(25, 1, :ms, has_catalysts: false)])))
    == "They start level and part, but it ends in a tie."
}

test "a leader that had no time to build up isn't said to fall back" {
  setup = setup_of((-30, 80, 0, 85, -20)).moved(:catalyst(:b), 55)
  expect why_it_leads(Run(staged(setup, [timed(25, 1, :ms, has_catalysts: false)])))
    .ends_with("But there's hardly any A when B overtakes it 36 ns into stage 2.")
}

test "in any procedure, a leader is said to reach the most that a plain model gives it first" {
  set_time_limit(120s)
  for chosen in all_sorts_of_experiments(400) {
    run = Run(chosen)
    words = "{headline(run)} {why_it_leads(run)} {why_it_wins(run)}"
    if chosen.procedure.start != :reactant {
      expect not words.contains("form") and not words.contains("reaches")
      continue
    }

    passing = overtaking(run) else continue
    leader = passing.by.rival()
    var most = run.courses[passing.stage].yields_at(passing.seconds).of(leader)
    for i in 0..8 {
      for stage, plain in plain_stages(chosen, offset: F64(i) / 8.0)[..passing.stage + 1] {
        for (seconds, amounts) in plain.samples {
          if stage < passing.stage or seconds < passing.seconds {
            most = max(most, amounts[Int(leader.substance)])
          }
        }
      }
    }

    said = words.cut_text("{leader.letter} reaches ").1 else "0%"
    expect said.cut('%').0.to_float() is some(percent) and percent.is_near(100.0 * most, 0.2)
  }
}

test "the wait for equilibrium agrees with a plain model, whatever the last stage is handed" {
  set_time_limit(120s)
  for chosen in all_sorts_of_experiments(1000) {
    last = plain_stages(chosen).last() else panic("there's always a stage")
    wait = settling_time(Run(chosen).last_course()) else 0.0
    for (seconds, amounts) in last.samples {
      farthest = highest([0, 1, 2].map(i => (amounts[i] - last.end[i]).abs()))
      if seconds >= wait { expect farthest <= 0.01 + 1e-7 } else { expect farthest > 0.01 - 1e-7 }
    }
  }
}
