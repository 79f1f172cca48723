fn sample() -> Landscape {
  valleys = Valleys { a: 10, reactant: 0, b: -30 }
  Landscape.of(valleys, Hill.plain(65), Hill { peak: 80, pass: 50 }) else panic("it's a valid one")
}

test "a hill stops at the higher of the valleys beside it" {
  expect sample().moved(:hill(:a), -999).hill_a == Hill.plain(10)
  expect sample().moved(:hill(:b), -999).hill_b == Hill.plain(0)
}

test "a catalyst stops at the valleys too, and can't raise its hill" {
  expect sample().moved(:catalyst(:a), -999).hill_a == Hill { peak: 65, pass: 10 }
  expect sample().moved(:catalyst(:b), 999).hill_b == Hill.plain(80)
}

test "a valley stops at the lowest pass beside it" {
  expect sample().moved(:valley(:a), 999).valleys.a == 65
  expect sample().moved(:valley(:b), 999).valleys.b == 50
  expect sample().moved(:valley(:reactant), 999).valleys.reactant == 50
}

test "nothing leaves the diagram" {
  expect sample().moved(:valley(:a), Int.min_value()).valleys.a == -50
  expect sample().moved(:hill(:a), Int.max_value()).hill_a == Hill.plain(100)
}

test "a catalyst follows its hill, and gives way when it runs out of room" {
  expect sample().moved(:hill(:b), 95).hill_b == Hill { peak: 95, pass: 65 }
  expect sample().moved(:hill(:b), 20).hill_b == Hill { peak: 20, pass: 0 }
}

test "a landscape with a sunken hill or a raised pass is refused" {
  valleys = Valleys { a: 10, reactant: 0, b: -30 }
  expect Landscape.of(valleys, Hill.plain(10), Hill.plain(0)) is not none
  expect Landscape.of(valleys, Hill.plain(9), Hill.plain(0)) is none
  expect Landscape.of(valleys, Hill.plain(10), Hill { peak: 40, pass: -1 }) is none
  expect Landscape.of(valleys, Hill { peak: 20, pass: 21 }, Hill.plain(0)) is none
}
