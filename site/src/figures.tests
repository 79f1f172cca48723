expect signed(-20) == "−20" and signed(0) == "0" and signed(65) == "65"

test "numbers keep two figures, and go scientific when they're long" {
  expect two_figures(25.45) == "25"
  expect two_figures(3.0) == "3.0"
  expect two_figures(0.00798) == "0.0080"
  expect two_figures(0.456) == "0.46"
  expect two_figures(12_345.0) == "12,000"
  expect two_figures(3.327e-7) == "3.3×10⁻⁷"
  expect two_figures(6.21e12) == "6.2×10¹²"
}

test "rounding up carries into the next power of ten" {
  expect two_figures(9.97) == "10"
  expect two_figures(0.000999) == "0.0010"
  expect two_figures(99_900.0) == "1.0×10⁵"
}

test "a duration takes the largest unit that it fills" {
  expect duration(2.5e-13) == "250 fs"
  expect duration(0.0272) == "27 ms"
  expect duration(0.9999) == "1 second"
  expect duration(59.0) == "59 seconds"
  expect duration(37_139.0) == "10 hours"
  expect duration(year * 13.8e9) == "14 billion years"
  expect duration(year * 4.2e21) == "4.2×10²¹ years"
}
