fn sample() -> Landscape {
  valleys = Valleys { a: 10, reactant: 0, b: -30 }
  Landscape.of(valleys, Hill.plain(65), Hill { peak: 80, pass: 50 }) else panic("it's a valid one")
}

test "a hill stops at the higher of the valleys beside it" {
  expect sample().moved(:hill(:a), -999).hill_a == Hill.plain(10)
  expect sample().moved(:hill(:b), -999).hill_b == Hill.plain(0)
}

test "a catalyst stops at the valleys too, and can't raise its hill" {
  expect sample().moved(:catalyst(:a), -999).hill_a == Hill { peak: 65, pass: 10 }
  expect sample().moved(:catalyst(:b), 999).hill_b == Hill.plain(80)
}

test "a valley stops at the lowest pass beside it" {
  expect sample().moved(:valley(:a), 999).valleys.a == 65
  expect sample().moved(:valley(:b), 999).valleys.b == 50
  expect sample().moved(:valley(:reactant), 999).valleys.reactant == 50
}

test "nothing leaves the diagram" {
  expect sample().moved(:valley(:a), Int.min_value()).valleys.a == -50
  expect sample().moved(:hill(:a), Int.max_value()).hill_a == Hill.plain(100)
}

test "a catalyst follows its hill, and gives way when it runs out of room" {
  expect sample().moved(:hill(:b), 95).hill_b == Hill { peak: 95, pass: 65 }
  expect sample().moved(:hill(:b), 20).hill_b == Hill { peak: 20, pass: 0 }
}

test "a landscape with a sunken hill or a raised pass is refused" {
  valleys = Valleys { a: 10, reactant: 0, b: -30 }
  expect Landscape.of(valleys, Hill.plain(10), Hill.plain(0)) is not none
  expect Landscape.of(valleys, Hill.plain(9), Hill.plain(0)) is none
  expect Landscape.of(valleys, Hill.plain(10), Hill { peak: 40, pass: -1 }) is none
  expect Landscape.of(valleys, Hill { peak: 20, pass: 21 }, Hill.plain(0)) is none
}

test "a swap trades one pair of heights, and a catalyst goes with its hill" {
  expect sample().swapped(:hills)
    == Landscape.of(sample().valleys, Hill { peak: 80, pass: 50 }, Hill.plain(65))
  expect sample().swapped(:valleys)
    == Landscape.of(Valleys { a: -30, reactant: 0, b: 10 }, sample().hill_a, sample().hill_b)
}

test "a swap may leave a hill or a catalyst level with a valley, but no lower" (pair: Pair) {
  plain = sample().without_catalysts()
  for handle in [Handle.hill(:b), :catalyst(:b)] {
    expect plain.moved(handle, 10).swapped(pair) is not none
    expect plain.moved(handle, 9).swapped(pair) is none
  }
}
