import extra/space
import ./geometry { Vector, vector }
import ./mesh { Mesh }
import ./route { Blocked }
import ./swatches { beside, grid, moved, noise, placed, uneven_grid }

fn positions(descent: Descent) -> Mesh {
  flat = descent.cloth.mesh
  Mesh {
    ..flat,
    points: List.filled_by(flat.points.size, at => flat.points[at] + descent.shape[at]),
  }
}

// Turns a point about the origin and shifts it, in a way that's drawn from the seed.
fn tossed(point: Vector, seed: Int) -> Vector {
  draws = noise(2, seed, 4.0)
  space.Quat.from_rotation_vector(draws[0]).rotate(point) + draws[1]
}

fn expect_near(hung: Mesh, wanted: Mesh) {
  for point, place in wanted.points { expect (hung.points[point] - place).length() < 1e-4 }
}

test "a sheet follows its pins anywhere" (seed: u16) {
  sheet = uneven_grid(3, 3, seed)
  start = hang(placed(sheet, p => if p.y < 0.15 { tossed(p, seed) } else { none }))
  expect_near(positions(start), moved(sheet, p => tossed(p, seed)))
  expect start.steps() == 0
}

test "a sheet can be turned right over, or end for end" {
  signs = each(vector(1.0, -1.0, -1.0), vector(-1.0, 1.0, -1.0), vector(-1.0, -1.0, 1.0))
  start = hang(placed(grid(3, 3), p => if p.y < 0.15 { p.times(signs) } else { none }))
  expect_near(positions(start), moved(grid(3, 3), p => p.times(signs)))
}

fn part_ways(point: Vector, seed: Int) -> Vector { tossed(point, seed + Int(point.x > 1.0)) }

test "separate pieces go different ways" (seed: u16) {
  both = beside(grid(2, 2), grid(2, 2))
  start = hang(placed(both, p => if p.y < 0.15 { part_ways(p, seed) } else { none }))
  expect_near(positions(start), moved(both, p => part_ways(p, seed)))
}

test "names a triangle whose corners are placed together" {
  cloth = placed(grid(2, 1), p => if p.x > 0.15 { vector(0.2, 0.0, 0.0) } else { p })
  expect hang(cloth) fails Blocked { triangle: 3 }
}
