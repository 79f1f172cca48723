import ./examples { Example }
import ./helpers { Sketch }

expect write(Example.shortcut.experiment().last_setup()) == "-20_65_65_0_80_55_-30_25"

test "a setup reads back as it was written" (sketch: Sketch) {
  expect read(write(sketch.setup())) == sketch.setup()
}

test "a link that's broken, or that breaks a rule, is refused" {
  expect read("") is none
  expect read("-20_65_65_0_80_55_-30") is none
  expect read("-20_65_65_0_80_55_-30_25_1") is none
  expect read("-20_65_65_0_80_55_-30_warm") is none
  expect read("-20_65_65_0_80_55_-30_-273") is none
  expect read("-20_101_65_0_80_55_-30_25") is none
  expect read("-20_65_65_0_80_-1_-30_25") is none
}
