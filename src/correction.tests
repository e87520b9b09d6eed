fn corrected(mass_kg: Kilograms, margin_kg: Int, factor: Factor) -> (Int, Int) {
  weight = apply(factor, Estimate { mass_kg, margin_kg, resistance: 70.0, stretches: 60 })
  (weight.gross_kg, weight.margin_kg)
}

test "a weight rounds to the nearest kilogram, with halves going up, and a margin rounds up" {
  expect corrected(21_000, 630, Factor { scale_kg: 100_050, fitted_kg: 100_000 }) == (21_011, 631)
  expect corrected(20_999, 630, Factor { scale_kg: 100_050, fitted_kg: 100_000 }) == (21_009, 631)
  expect corrected(30_000, 900, Factor { scale_kg: 22_000, fitted_kg: 20_000 }) == (33_000, 990)
}

test "a corrected weight isn't held to the range of a fitted one" {
  expect corrected(200_000, 6_000, Factor { scale_kg: 1_150, fitted_kg: 1_000 }) == (230_000, 6_900)
  expect corrected(500, 15, Factor { scale_kg: 850, fitted_kg: 1_000 }) == (425, 13)
}
