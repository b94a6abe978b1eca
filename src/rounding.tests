import ./mesh { Mesh }
import ./route { Route }
import ./swatches { grid, moved, noise, pinned, positions, tilted, uneven_grid }

// Lists the points that keep their digits, counting from 1.
fn kept(descent: Descent, decimals: Decimals) -> List<Int> {
  is_rounded = choose(descent, positions(descent.cloth.mesh, descent.shape).points, decimals)
  List.filled_by(is_rounded.size, at => at + 1).filter(point => not is_rounded[point - 1])
}

fn lying_flat(mesh: Mesh, pins: Str) -> Descent { Descent(Route(pinned(mesh, pins))) }

test "only the pins keep their digits, if the mesh is coarse enough" (seed: u16) {
  start = lying_flat(tilted(uneven_grid(3, 3, seed), 20.0), "1,4,14")
  expect kept(start, each(2..=12)) == [1, 4, 14]
}

// At one decimal, points 4 to 6 would be in line. Point 7 is the far corner of the next triangle.
fn strip_to(tip: Str) -> Descent {
  points = "v 0 0 0\nv 0 -1 0\nv -1 0 0\nv 0.96 -1 0\nv 1.04 0 0\nv 1.04 -0.5 0\nv {tip}\n"
  lying_flat(obj.parse(points + "f 1 3 2\nf 1 2 4\nf 1 4 5\nf 5 4 6\nf 6 4 7\n"), "1-3")
}

test "a triangle that would collapse keeps its corners, and its neighbor's far one is rounded" {
  expect kept(strip_to("1.51 -1 0"), 1) == [1, 2, 3, 4, 5, 6]
  expect kept(strip_to("1.51 -1 0"), 2) == [1, 2, 3]
}

test "a triangle that's only inverted once its neighbor is put back keeps its corners too" {
  expect kept(strip_to("1.14 0 0"), 1) == [1, 2, 3, 4, 5, 6, 7]
}

test "a triangle that would turn inside out keeps its corners, and the rest are rounded" {
  // The fourth point is just below the line from the first to the second, and would go above it.
  points = "v 0 0 0\nv 1 0.3 0\nv 0 1 0\nv 0.54 0.155 0\nv 1.01 1.01 0\n"
  start = lying_flat(obj.parse(points + "f 1 2 3\nf 2 5 3\nf 1 4 2\n"), "1-3")
  expect kept(start, 1) == [1, 2, 3, 4] and kept(start, 2) == [1, 2, 3]
}

test "no triangle is inverted as saved, however fine the mesh" (seed: u16) {
  scale = each(0.03, 0.1, 0.15, 0.3)
  flat = tilted(moved(uneven_grid(6, 6, seed), p => p * scale), F64(seed))
  start = lying_flat(flat, "1,7,49")
  saved = obj.parse(obj.format_rounded(flat, 2, choose(start, flat.points, 2)))
  for triangle in 0..flat.triangles.size {
    face = flat.area_vector(triangle)
    expect saved.area_vector(triangle).dot(face) > 1e-3 * face.length_squared()
  }
}

// A square whose free corner has swung about the diagonal, by this angle.
fn folded(square: Mesh, degrees: F64) -> Descent {
  var route = Route(pinned(square, "1-3"))
  arm = (square.points[3] - square.points[0]) * 0.5
  up = square.area_vector(0) * (arm.length() / square.area_vector(0).length())
  for step in 1..=6 {
    angle = (degrees * F64(step) / 6.0).to_radians()
    var next = route.cloth.flat_shape()
    next[3] = arm * (angle.cos() - 1.0) + up * angle.sin()
    route.move_to(next)
  }

  Descent(route)
}

test "a hinge that would shut keeps its points, however the cloth lies" (seed: u16) {
  // Its sides are at right angles and 0.9 m long, and its corners are at whole centimeters. So
  // rounding would put the free corner exactly on the opposite one.
  (along, across) = (vector(0.1, 0.4, 0.8), vector(0.4, 0.7, -0.4))
  origin = as_saved(noise(1, seed, 2.0)[0], 2)
  square = moved(grid(1, 1, 1.0), p => as_saved(origin + along * p.x + across * p.y, 2))
  start = folded(square, each(179.8, -179.8))
  expect kept(start, 2) == [1, 2, 3, 4] and kept(start, 4) == [1, 2, 3]
}

test "a triangle that would go through its neighbor keeps its points" {
  // The free corner is 0.3 mm to one side of the other triangle, and would go 2 mm to the other.
  start = folded(moved(grid(1, 1, 1.0), p => p + vector(0.0, 0.0, 0.002)), 179.975)
  expect kept(start, 2) == [1, 2, 3, 4] and kept(start, 4) == [1, 2, 3]
}
