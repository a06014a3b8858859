fn of(top: Int, bottom: Int) -> Ratio { Ratio(Integer.from_int(top), Integer.from_int(bottom)) }

test "a ratio is shown as a decimal or in its lowest terms" {
  (top, bottom, as_decimal, as_fraction) = each(
    (0, -5, "0", "0"),
    (300, 3, "100", "100"),
    (-6, -4, "1.5", "3/2"),
    (2, -3, "-0.67", "-2/3"),
    (10_000, 271, "36.90", "10000/271"),
    (2999, 1000, "3.00", "2999/1000"),
    (1, 8, "0.13", "1/8"),
    (21, 200, "0.11", "21/200"),
    (19, 200, "0.095", "19/200"),
    (1, 3000, "0.00033", "1/3000"),
    (1, 100, "0.01", "1/100"),
  )
  expect of(top, bottom).show(:decimals) == as_decimal
  expect of(top, bottom).show(:fractions) == as_fraction
}

expect of(1, 2).plus(of(-1, 3)).times(Ratio.of_number(1.5)).show(:fractions) == "1/4"

test "a decimal is within half a hundredth, and within 5%" (top: i16, bottom: u16) {
  exact = F64(top) / F64(Int(bottom) + 1)
  shown = of(top, Int(bottom) + 1).show(:decimals).to_float() else panic("not a number")
  expect (shown - exact).abs() <= min(0.005, exact.abs() * 0.05) + 1e-9
}
