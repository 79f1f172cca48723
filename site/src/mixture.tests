fn shown(a: F64, b: F64) -> List<Text> {
  mixture = Mixture(Yields { a, b })
  Substance.all.map(substance => mixture.percent(substance))
}

expect shown(0.0, 0.0) == ["0.0%", "100.0%", "0.0%"]
expect shown(0.12349, 0.00051) == ["12.3%", "87.6%", "0.1%"]

test "thirds add up to a hundred, and the products stay equal" {
  expect shown(1.0 / 3.0, 1.0 / 3.0) == ["33.3%", "33.4%", "33.3%"]
}

test "two halves of a tenth don't overfill the flask" {
  expect shown(0.4995, 0.5005) == ["49.9%", "0.0%", "50.1%"]
  expect shown(0.5005, 0.4995) == ["50.1%", "0.0%", "49.9%"]
}

test "tied products don't push the reactant more than a tenth out" {
  expect shown(0.00157, 0.00157) == ["0.2%", "99.6%", "0.2%"]
  expect shown(0.00149, 0.00149) == ["0.1%", "99.8%", "0.1%"]
  expect shown(0.0015, 0.0015) == ["0.1%", "99.8%", "0.1%"]
}

test "a trace of reactant isn't rounded up to cover for the products" {
  expect shown(0.99639, 0.00330) == ["99.7%", "0.0%", "0.3%"]
}

test "floats that have gone astray still give a mixture" {
  expect shown(-0.001, 1.001) == ["0.0%", "0.0%", "100.0%"]
  expect shown(1.0, 1.0) == ["50.0%", "0.0%", "50.0%"]
  expect shown(F64.nan(), F64.infinity()) == ["0.0%", "0.0%", "100.0%"]
}

test "the printed figures add up to exactly 100" (a: u16, b: u16) {
  figures = shown(F64(a) / 65535.0, F64(b) / 65535.0)
  digits = figures.map(figure => figure.replace(".", "").replace("%", ""))
  expect digits.sum(text => text.parse_digits(10) else panic("not a figure")) == 1000
}
