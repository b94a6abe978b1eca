import math
import extra/space
import ./mesh { Mesh }
import ./solver { Limits }
import ./swatches {
  Layout, area, beside, grid, length_along, moved, noise, placed, placed_from, positions, rectangle,
  uneven_grid,
}

// Returns where the cloth is carried to, before it's bent.
fn carried(cloth: Cloth) -> Mesh {
  expect hang(cloth).steps() == 0
  var route = Route(cloth)
  carry(edit route, parts.to_move(cloth, max_batches: 1))
  positions(cloth.mesh, route.shape)
}

// Turns a point about the origin and shifts it, in a way that's drawn from the seed.
fn tossed(point: Vector, seed: Int) -> Vector {
  draws = noise(2, seed, 4.0)
  space.Quat.from_rotation_vector(draws[0]).rotate(point) + draws[1]
}

fn expect_near(hung: Mesh, wanted: Mesh) {
  for point, place in wanted.points { expect (hung.points[point] - place).length() < 1e-4 }
}

test "a sheet follows its pins anywhere" (seed: u16) {
  sheet = uneven_grid(3, 3, seed)
  hung = carried(placed(sheet, p => if p.y < 0.15 { tossed(p, seed) } else { none }))
  expect_near(hung, moved(sheet, p => tossed(p, seed)))
}

test "a sheet can be turned right over, or end for end" {
  signs = each(vector(1.0, -1.0, -1.0), vector(-1.0, 1.0, -1.0), vector(-1.0, -1.0, 1.0))
  hung = carried(placed(grid(3, 3), p => if p.y < 0.15 { p.times(signs) } else { none }))
  expect_near(hung, moved(grid(3, 3), p => p.times(signs)))
}

test "a sheet stands upright on a narrow band of pins, however long it is" {
  sheet = moved(grid(2, 2), p => vector(p.x, if p.y > 0.15 { 5.0 } else { p.y * 0.01 }, 0.0))
  hung = carried(placed(sheet, p => if p.y < 1.0 { vector(p.x, 0.0, p.y) } else { none }))
  expect_near(hung, moved(sheet, p => vector(p.x, 0.0, p.y)))
}

fn part_ways(point: Vector, seed: Int) -> Vector { tossed(point, seed + Int(point.x > 1.0)) }

test "separate pieces go different ways" (seed: u16) {
  both = beside(grid(2, 2), grid(2, 2))
  hung = carried(placed(both, p => if p.y < 0.15 { part_ways(p, seed) } else { none }))
  expect_near(hung, moved(both, p => part_ways(p, seed)))
}

test "names a triangle whose corners are placed together" {
  cloth = placed(grid(2, 1), p => if p.x > 0.15 { vector(0.2, 0.0, 0.0) } else { p })
  expect hang(cloth) fails Blocked { triangle: 3 }
}

test "a piece whose pins stay where they lie is left flat while another is hung" {
  cloth = placed(beside(grid(2, 2), grid(2, 2)), p => {
    if p.y > 0.15 { none } else if p.x < 1.0 { p } else { p * 0.8 }
  })

  expect hang(cloth).shape[..9].all(offset => offset == Vector.zero())
}

test "pieces that share a pinned point can turn different ways about it" (seed: u16) {
  var bow = grid(1, 1)
  bow.points.extend([vector(-0.1, 0.0, 0.0), vector(0.0, -0.1, 0.0), vector(-0.1, -0.1, 0.0)])
  bow.triangles.extend([[0, 4, 5], [4, 6, 5]])
  cloth =
    placed(bow, p => if p.x + p.y < 0.0 { tossed(p, seed) - tossed(p * 0.0, seed) } else { p })
  expect hang(cloth).history[0].stretch < 1e-20
}

test "cloth that's pulled far out of shape gets there too" {
  (along, across) = (each(0.2, 5.0, 1000.0), each(0.2, 1.0))
  _ = hang(placed(grid(6, 6), p => vector(along * p.x, across * p.y, 2.0)))
}

// Hangs a level sheet by where its points lie, though its pattern has been tossed somewhere else.
fn settled(sheet: Mesh, seed: Int, place_of: fn(Vector) -> Vector?) -> Mesh {
  cloth = placed_from(moved(sheet, p => tossed(p, seed)), sheet.points.map(place_of))
  drape = solver.solve(hang(cloth), Limits { tolerance: 1e-4, max_steps: 2000 })
  expect drape.ending == :settled

  // Cloth that had been snarled on the way would be stretched.
  expect cloth.membranes.all(membrane => membrane.strain(drape.descent.shape) < 0.01)
  positions(cloth.mesh, drape.descent.shape)
}

// A point of a sheet that's 5 by 9 points.
type Spot = Int where 0 <= it < 45

// In millimeters. The places of finer triangles could be inverted by an error of one.
type Cell = Int where 20 <= it <= 50

test "any sheet whose places fit its pattern is still flat when they're reached" (
  layout: Layout,
  cell: Cell,
  spots: List<Spot>,
  seed: u16,
) {
  sheet = rectangle(4, 8, F64(cell) / 1000.0, layout)
  (goal, error) = (moved(sheet, p => tossed(p, Int(seed) + 1)), each(0.0, 0.001))
  var hooks: List<Vector?> = List.filled(sheet.points.size, none)
  for point, nudge in noise(sheet.points.size, seed, 1.0) {
    // Three of its corners ensure that the pins aren't in line.
    if point is 0 | 4 | 44 or spots.has(point) {
      hooks[point] = goal.points[point] + nudge * (error / nudge.length())
    }
  }

  cloth = placed_from(moved(sheet, p => tossed(p, seed)), hooks)
  hung = positions(cloth.mesh, hang(cloth).shape)
  if error == 0.0 { expect_near(hung, goal) }
  for triangle in 0..sheet.triangles.size {
    expect hung.area_vector(triangle).dot(goal.area_vector(triangle)) > 0.0
  }
}

// Whether a point is a whole number of these spacings along an edge, give or take the 5 mm that
// it may have strayed in an uneven mesh.
fn is_every(spacing: F64, distance: F64) -> Bool {
  distance.is_near((distance / spacing).round() * spacing, 0.006)
}

// Returns where the points are that lay at this y.
fn row_at(y: F64, sheet: Mesh, hung: Mesh) -> List<Vector> {
  all = List.filled_by(sheet.points.size, point => point)
  all.filter(point => sheet.points[point].y.is_near(y, 1e-9)).map(point => hung.points[point])
}

test "any curtain hangs in folds, wherever its pattern lies" (layout: Layout, seed: u16) {
  set_time_limit(120s)
  sheet = rectangle(12, 5, 0.025, layout)
  hung = settled(sheet, seed, p => {
    hook = if p.x > 0.29 { vector(0.1, 0.05, 2.0) } else { vector(0.5 * p.x, 0.0, 2.0) }
    if p.y == 0.0 and is_every(0.1, p.x) { hook } else { none }
  })

  (top, hem) = (row_at(0.0, sheet, hung), row_at(0.125, sheet, hung))
  expect length_along(top) > 0.95 * 0.3 and length_along(hem) > 0.95 * 0.3
  expect area(hung) > 0.95 * area(sheet) and hem.all(point => point.z < 1.91)
}

// Returns where a point of an edge goes, if the edge winds from side to side in a wave for every
// 0.3 m of its length. That's about twice as long as the rail.
fn along_waves(distance: F64) -> Vector {
  var hook = vector(0.0, 0.0, 2.0)
  for slice in 0..200 {
    heading = 1.4 * (math.tau * distance * (F64(slice) + 0.5) / 200.0 / 0.3).sin()
    hook += vector(heading.cos(), heading.sin(), 0.0) * (distance / 200.0)
  }

  hook
}

test "a curtain with a wave heading isn't snarled" {
  set_time_limit(120s)
  sheet = rectangle(48, 6, 0.025, each(:halved_squares, :edges_along, :uneven(1)))
  hung = settled(sheet, 1, p => if p.y == 0.0 { along_waves(p.x) } else { none })
  expect area(hung) > 0.95 * area(sheet)
}

test "any skirt goes around either way, even if it overlaps" (layout: Layout, seed: u16) {
  set_time_limit(120s)
  (sheet, turns) = (rectangle(18, 3, 0.04, layout), [1.0, -1.0, 1.5, -1.5][seed % 4])
  radius = 0.02 / (math.pi * turns / 18.0).sin()
  hung = settled(sheet, seed, p => {
    angle = math.tau * turns * p.x / 0.72
    if p.y == 0.0 { vector(radius * angle.cos(), radius * angle.sin(), 1.0) } else { none }
  })

  hem = row_at(0.12, sheet, hung)
  expect length_along(hem) > 0.95 * 0.72 and hem.all(point => point.z.is_near(0.88, 0.005))
}

test "any swag sags between its gathered ends" (layout: Layout, seed: u16) {
  set_time_limit(120s)
  sheet = rectangle(12, 4, 0.025, layout)
  hung = settled(sheet, seed, p => {
    is_hooked = is_every(0.3, p.x) and is_every(0.1, p.y)
    if is_hooked { vector(0.7 * p.x, 0.0, 2.0 - 0.5 * p.y) } else { none }
  })

  // Chains in place of its two long edges would hang down to these heights.
  expect 1.854 < (hung.points.map(point => point.z).min() else 0.0) < 1.904
  expect area(hung) > 0.95 * area(sheet)
}

// Puts points 2 and 4 at one place, so that point 3 stands out between them.
fn pleated(sheet: Mesh) -> Cloth {
  var hooks: List<Vector?> = [
    vector(0.0, 0.0, 2.0),
    vector(0.1, 0.0, 2.0),
    none,
    vector(0.1, 0.0, 2.0),
    vector(0.18, 0.06, 2.0),
  ]
  hooks.grow_to(sheet.points.size, none)
  placed_from(sheet, hooks)
}

test "points may share a place at a pleat, unless that lays a triangle on its neighbor" {
  var sheet = grid(4, 2)
  _ = hang(pleated(sheet))

  // This leaves just two triangles around point 3.
  sheet.triangles[2] = [1, 2, 7]
  sheet.triangles[3] = [1, 7, 6]
  expect hang(pleated(sheet)) fails Blocked { triangle: 4 }
}

test "rounding doesn't let a triangle be laid on its neighbor" (seed: u16) {
  square = grid(1, 1)
  hooks: List<Vector?> = [square.points[0], square.points[1], square.points[2], square.points[0]]
  expect hang(placed_from(moved(square, p => tossed(p, seed)), hooks)) fails Blocked { .. }
}

test "names the triangle that's at fault, wherever it is in a skirt" {
  slipped = each(3, 9, 16)
  cloth = placed(grid(18, 1, 1.0), p => {
    angle = (if p.x == F64(slipped) { p.x + 1.0 } else { p.x }) * math.tau / 12.0
    if p.y == 0.0 { vector(angle.cos(), angle.sin(), 0.0) * 1.9 } else { none }
  })

  expect hang(cloth) fails Blocked { triangle } and triangle == 2 * slipped
}

test "a pattern at the very end of a float's range can be hung" {
  sheet = moved(grid(1, 1), p => vector(1e308, p.x, p.y))
  _ = hang(placed(sheet, p => p + vector(0.0, 0.0, 1.0)))
}
