import ./link

fn words_for(pair: Pair, hills: Str) -> Text {
  before = link.read(hills) else panic("that isn't a link")
  after = Experiment { ..before, landscape: before.landscape.swapped(pair) else before.landscape }
  Adjustment { control: :swap(pair), before }.describe(after, 0)
}

test "a swap of the hills gives their new heights, and mentions a catalyst if one is set" {
  expect words_for(:hills, "-20_65_65_0_80_80_-30_25")
    == "The hills are swapped. Hill A is now 80, and hill B is 65. The equilibrium hasn't moved."
  expect words_for(:hills, "-20_70_70_0_70_55_-30~R~25_out")
    == "The hills are swapped, and any catalyst went with its hill. "
      + "Hill A is now 70, and hill B is 70. The equilibrium hasn't moved."
}

test "a swap of the valleys moves the last stage's equilibrium, even if that can't be seen" {
  expect words_for(:valleys, "-45_45_45_0_47_47_-50~R~-80_in_1_hours~40_in")
    == "The valleys are swapped. Neither product forms from R any faster or slower, "
      + "but the equilibrium has moved: A went from 12.8% to 87.2%."
  expect words_for(:valleys, "40_65_65_0_80_80_50_25")
    .ends_with("but the equilibrium has moved, by too little to show.")
}

test "two that are alike aren't said to be swapped" {
  expect words_for(:hills, "-20_70_55_0_70_55_-30_25")
    == "The two hills are already alike, so nothing has moved."
  expect words_for(:valleys, "-20_65_65_0_80_80_-20_25")
    == "The two valleys are already alike, so nothing has moved."
}

test "a swap that's refused names the two heights that are in its way" (pair: Pair) {
  expect words_for(pair, "50_65_65_0_49_20_-30_25")
    == "Nothing was swapped, since that would put a hill below the valley beside it. "
      + "First raise hill B, or lower valley A."
  expect words_for(pair, "-20_50_49_0_80_80_50~R~25_out")
    == "Nothing was swapped, since that would put a catalyst below the valley beside it. "
      + "First raise catalyst A, or lower valley B."
}
