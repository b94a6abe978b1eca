import ./geometry { vector }
import ./swatches { beside, cotton, grid, moved, pinned, tilted }

fn standing_height(cloth: Cloth) -> F64 {
  starch_needed(cloth, cloth.flat_shape()).cbrt() * cotton.bending_length()
}

test "cloth stands as high as it is above its pins" {
  (degrees, height) = each((90.0, 0.4), (30.0, 0.2), (0.0, 0.0), (-90.0, 0.0))
  expect standing_height(pinned(tilted(grid(1, 5), degrees), "1-4")).is_near(height, 1e-12)
}

test "a higher pin on another piece doesn't hold cloth up" {
  hanging = moved(grid(1, 1), p => vector(p.x, 0.0, 9.0 - p.y))
  both = beside(hanging, tilted(grid(1, 5), 90.0))
  expect standing_height(pinned(both, "1-3,5-8")).is_near(0.4, 1e-12)
}
