import ./kinetics { setup_of }
import ./landscape

expect y_of(100) == 12.0 and y_of(0) == 62.0 and y_of(-50) == 87.0

test "a height can be read back from its place" (energy: landscape.Energy) {
  expect energy_at(y_of(energy)).is_near(F64(energy), 1e-9)
}

test "a hop goes from floor to floor, over the catalyst's pass" {
  catalyzed = setup_of((-20, 65, 0, 80, -30)).landscape.moved(:catalyst(:b), 50)
  step = Step { product: :b, direction: :backward }
  expect [0.0, 0.25, 0.5, 1.0].map(progress => along(catalyzed, step, progress).text()).join(" ")
    == "81.50,77.00 74.75,57.00 68.00,37.00 54.50,62.00"
}
