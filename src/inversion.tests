import ./geometry { Vector, vector }
import ./swatches { beside, grid, noise, pinned, tilted }

// One square, whose second triangle is folded about the diagonal by this angle.
fn folded(degrees: F64) -> List<Vector> {
  (cos, sin) = (degrees.to_radians().cos(), degrees.to_radians().sin())
  var shape = List.filled(4, Vector.zero())
  shape[3] = vector(cos - 1.0, cos - 1.0, 2.0.sqrt() * sin) * 0.05
  shape
}

test "finds a triangle that collapses or turns inside out" {
  cloth = pinned(grid(1, 1), "1-3")
  var after = cloth.flat_shape()
  after[3] = vector(-0.049, -0.049, 0.0)
  expect find(cloth, cloth.flat_shape(), after) is none

  after[3] = vector(-1.0, -1.0, 0.0) * each(0.04999, 0.05, 0.08, F64.nan())
  expect find(cloth, cloth.flat_shape(), after) == 1
}

test "finds a triangle that collapses on the way, though it ends up whole" {
  cloth = pinned(grid(1, 1), "1-3")
  half_turned = cloth.mesh.points.map(point => point * -2.0)
  expect find(cloth, cloth.flat_shape(), half_turned) == 0
}

test "a triangle has collapsed at 1/1,000 of its flat area, at the end of a step or on the way" {
  cloth = pinned(grid(1, 1, each(1e-9, 0.1, 1e3)), "1-3")
  (fraction, found) = each((1.01e-3, none), (0.99e-3, some(0)))
  narrowed = cloth.mesh.points.map(p => vector(p.x * (fraction - 1.0), 0.0, 0.0))
  expect find(cloth, cloth.flat_shape(), narrowed) == found

  // Halfway through a turn in its plane, cloth has cos^2 of half the angle of its area.
  angle = 2.0 * fraction.sqrt().acos()
  (cos, sin) = (angle.cos(), angle.sin())
  turned = cloth.mesh.points.map(p => vector(p.x * cos - p.y * sin, p.x * sin + p.y * cos, 0.0) - p)
  expect find(cloth, cloth.flat_shape(), turned) == found
}

test "cloth may roll right over gradually, but not at once" {
  cloth = pinned(grid(2, 2), "1-4")
  shapes = List.filled_by(13, step => {
    turned = tilted(cloth.mesh, 30.0 * F64(step))
    List.filled_by(9, point => turned.points[point] - cloth.mesh.points[point])
  })

  for step in 0..12 { expect find(cloth, shapes[step], shapes[step + 1]) is none }
  expect find(cloth, shapes[0], shapes[each(4, 6)]) == 0
}

test "a triangle may fold back against its neighbor, but not through it" {
  cloth = pinned(grid(1, 1), "1-3")
  expect find(cloth, folded(120.0), folded(175.0)) is none
  expect find(cloth, folded(30.0), folded(-30.0)) is none
  expect find(cloth, folded(175.0), folded(185.0)) is not none
  expect find(cloth, folded(-140.0), folded(-220.0)) is not none
}

fn shifted(shape: Shape, centimeters: [[F64; 3]]) -> List<Vector> {
  List.filled_by(shape.size, point => {
    [x, y, z] = centimeters[point]
    shape[point] + vector(x, y, z) * 0.01
  })
}

test "finds a fold through a neighbor that the ends of the step don't show" {
  cloth = pinned(grid(1, 1), "1-3")

  // The fold goes from 90° through 180° to 274°, which looks like a swing through flat to -86°.
  swing = [[5.0, 8.0, 1.0], [-8.0, -1.0, -4.0], [7.0, 1.0, -10.0], [-7.0, -10.0, -9.0]]
  expect find(cloth, folded(90.0), shifted(folded(90.0), swing)) is not none

  // The fold goes from 170° to 185°, and back to 175°.
  dip = [[-2.0, -5.0, 9.0], [-8.0, 1.0, 0.0], [-6.0, -2.0, -2.0], [-2.0, 1.0, 2.0]]
  expect find(cloth, folded(170.0), shifted(folded(170.0), dip)) is not none
}

test "a hinge may not swing by half a turn at once, even if it stays open" {
  cloth = pinned(grid(1, 1), "1-3")

  // The fold goes from 150° through flat to -102°, and neither triangle collapses.
  swing = [[1.0, 8.0, -9.0], [-7.0, 2.0, -8.0], [5.0, -8.0, 7.0], [8.0, 3.0, 8.0]]
  expect find(cloth, folded(150.0), shifted(folded(150.0), swing)) is not none
}

test "names a triangle of the hinge that would close" {
  mesh = beside(grid(1, 1), grid(1, 1))
  cloth = pinned(mesh, "1-3,5-7")
  expect find(cloth, folded(0.0) + folded(175.0), folded(0.0) + folded(185.0)) is some(2 | 3)
}

test "no moment of an allowed step has an inverted triangle" (seed: u16) {
  cloth = pinned(grid(1, 1), "1-3")
  after = noise(4, seed, 0.15)
  if find(cloth, cloth.flat_shape(), after) is not none { return }
  for moment in 0..=50 {
    at = List.filled_by(4, point => cloth.mesh.points[point] + after[point] * (F64(moment) / 50.0))
    for [a, b, c] in cloth.mesh.triangles { expect (at[b] - at[a]).cross(at[c] - at[a]).z > 0.0 }
  }
}
