import ./landscape

expect y_of(100) == 12.0 and y_of(0) == 62.0 and y_of(-50) == 87.0

test "a height can be read back from its place" (energy: landscape.Energy) {
  expect energy_at(y_of(energy)).is_near(F64(energy), 1e-9)
}
