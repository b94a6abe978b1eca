import ./swatches { grid, pinned }

test "the pins carry the weight only if their pulls are within 1/10,000 of it, in any direction" {
  cloth = pinned(grid(1, 1), "1-3")
  weight = 0.01 * 0.15 * 9.80665
  direction = each(vector(1.0, 0.0, 0.0), vector(0.0, 1.0, 0.0), vector(0.0, 0.0, 1.0))
  (error, is_close) = each((0.99e-4, true), (1.01e-4, false), (-1.01e-4, false), (F64.nan(), false))

  // The last point is free, so its force doesn't count.
  var forces = List.filled(4, vector(0.0, 0.0, -weight / 3.0))
  forces[each(0..3)] += direction * (error * weight)
  expect pins_carry_weight(cloth, forces) == is_close
}
