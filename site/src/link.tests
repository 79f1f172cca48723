import ./examples { Example }
import ./helpers { Sketch, all_sorts_of_experiments }

expect write(Example.shortcut.experiment()) == "-20_65_65_0_80_55_-30_25"
expect write(Example.cold_then_warm.experiment()) == "-45_45_45_0_47_47_-50~R~-80_in_1_hours~40_in"

test "a setup reads back as it was written" (sketch: Sketch) {
  chosen = Experiment.plain(sketch.setup())
  expect read(write(chosen)) == chosen
}

test "a link that's broken, or that breaks a rule, is refused" {
  expect read("") is none
  expect read("-20_65_65_0_80_55_-30") is none
  expect read("-20_65_65_0_80_55_-30_25_1") is none
  expect read("-20_65_65_0_80_55_-30_warm") is none
  expect read("-20_65_65_0_80_55_-30_-273") is none
  expect read("-20_101_65_0_80_55_-30_25") is none
  expect read("-20_65_65_0_80_-1_-30_25") is none
}

test "a procedure reads back as it was written" {
  for chosen in all_sorts_of_experiments(200) { expect read(write(chosen)) == chosen }
}

test "a link with a broken procedure is refused" {
  (heights, stage) = ("-20_65_65_0_80_55_-30", "25_in_1_hours~")
  expect read("{heights}~B~{stage.repeat(3)}200_out")?.procedure.size() == 4
  for plan in [
    "",
    "R",
    "R~",
    "C~25_in",
    "25_in",
    "R~25",
    "R~25_on",
    "R~201_in",
    "R~25_in~",
    "R~25_in~25_in",
    "R~25_in_1_hours",
    "R~-81_in_1_hours~25_in",
    "R~25_in_0_hours~25_in",
    "R~25_in_1000_hours~25_in",
    "R~25_in_1.5_hours~25_in",
    "R~25_in_1_microseconds~25_in",
    "R~25_in_1_thousand_years~25_in",
    "R~25_in_1_weeks~25_in",
    "R~{stage.repeat(4)}25_in",
    "R~{stage.repeat(100_000)}25_in",
  ] {
    expect read("{heights}~{plan}") is none and is_only_procedure_broken("{heights}~{plan}")
  }

  expect read("-20_65_65_0_80_-1_-30~A~25_in") is none
}

test "a link names each unit as it always has" {
  for (name, seconds) in [
    ("ms", 0.002), ("seconds", 2.0), ("minutes", 120.0), ("hours", 7200.0), ("days", 172_800.0),
    ("years", 63_115_200.0),
  ] {
    linked = read("-20_65_65_0_80_55_-30~R~25_in_2_{name}~25_in")
    expect linked?.procedure.length(0)?.seconds() == seconds
  }
}
