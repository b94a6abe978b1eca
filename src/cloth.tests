import ./swatches {
  Aspect, Diagonals, Figures, Layout, bumpy, cotton, grid, jelly, moved, noise, oblongs, pinned,
  rectangle, tilted, uneven_grid,
}

// Returns the shape that puts each point of the pattern where `place` says.
fn shape_by(cloth: Cloth, place: fn(Vector) -> Vector) -> List<Vector> {
  cloth.mesh.points.map(point => place(point) - point)
}

test "lowering and turning the cloth changes only its height energy" {
  cloth = pinned(grid(2, 2), "1-4")
  energy = cloth.energy(shape_by(cloth, p => vector(p.y, 0.0, -p.x)))

  // It has 0.04 m^2 of cloth, whose middle has dropped 0.1 m.
  expect energy.gravity.is_near(-0.04 * 0.15 * 9.80665 * 0.1, 1e-15)
  expect energy.stretch < 1e-25 and energy.bending < 1e-25
}

// Modeling programs write six decimals, which leaves a sloping sheet up to 0.0005 mm out of plane.
test "rounded coordinates don't add to the pulls on the pins" {
  sheet = moved(tilted(grid(8, 8, 0.0025), 37.3), p => p.map(x => x.round_to(6)))
  cloth = pinned(sheet, "1-81", Fabric { density: 0.3, stretch: 20_000.0, bending: 2e-4 })
  for point, pull in cloth.forces(cloth.flat_shape()) {
    expect (pull.length() / cloth.weights[point]).is_near(1.0, 1e-4)
  }
}

test "any pattern that's accepted has no energy as it lies, and no force but its weight" (
  seed: u16,
) {
  sheet = tilted(bumpy(uneven_grid(3, 3, seed), Int(seed) + 1), F64(seed % 360))
  cloth = pinned(sheet, "1,2,5", each(cotton, jelly))
  shape = cloth.flat_shape()
  expect cloth.energy(shape) == Energy { total: 0.0, gravity: 0.0, stretch: 0.0, bending: 0.0 }
  expect cloth.forces(shape) == cloth.weights.map(weight => vector(0.0, 0.0, -weight))
}

test "a sheet that's stretched evenly has the energy of its stretch stiffness" {
  cells = each(1, 4)
  cloth = pinned(grid(cells, cells, 1.0 / F64(cells)), "1-3,{cells + 2}")

  // Pulled both ways, it has the energy of each pull by itself.
  (strain, crosswise) = (1e-6, each(0.0, 0.5, 1.0))
  shape = cloth.mesh.points.map(p => vector(p.x, crosswise * p.y, 0.0) * strain)
  expected = 0.5 * cotton.stretch * strain * strain * (1.0 + crosswise * crosswise)
  expect (cloth.energy(shape).stretch / expected).is_near(1.0, 1e-4)
}

test "any cloth pulls back with its stretch stiffness, in any direction, however it narrows" (
  layout: Layout,
  figures: Figures,
  bearing: u16,
  slope: u16,
) {
  (cell, strain, narrowing) = (each(0.001, 0.04), each(1e-5, 0.2), each(0.0, 1e-5, 0.1))
  (cos, sin) = (F64(bearing).to_radians().cos(), F64(bearing).to_radians().sin())
  directions = Mesh { points: [vector(cos, sin, 0.0), vector(-sin, cos, 0.0)], triangles: [] }
  [along, across] = tilted(directions, F64(slope)).points else panic("there are two")
  cloth = pinned(tilted(rectangle(3, 3, cell, layout), F64(slope)), "1-16", figures.fabric())
  shape = cloth.mesh.points.map(p => {
    along * (p.dot(along) * strain) - across * (p.dot(across) * narrowing)
  })

  // The work that it takes to stretch the cloth a little further is its tension times its area.
  var work = 0.0
  for point, force in cloth.forces(shape) {
    elastic = force + vector(0.0, 0.0, cloth.weights[point])
    work -= elastic.dot(along) * cloth.mesh.points[point].dot(along)
  }

  expect (work / (9.0 * cell * cell) / (F64(figures.stretch) * strain)).is_near(1.0, 1e-6)
}

test "a strip that's rolled up has the energy of its bending stiffness" {
  cloth = pinned(grid(200, 2, 0.001), "1-202")
  radius = 0.05
  energy = cloth.energy(shape_by(cloth, p => {
    vector(radius * (p.x / radius).sin(), p.y, radius * (p.x / radius).cos())
  }))

  area = 0.2 * 0.002
  expect (energy.bending / (0.5 * cotton.bending / (radius * radius) * area)).is_near(1.0, 0.01)
}

// Rolls a level sheet around a cylinder of this radius, so that it curves along the bearing.
fn rolled(cloth: Cloth, bearing: u16, radius: F64) -> List<Vector> {
  along = vector(F64(bearing).to_radians().cos(), F64(bearing).to_radians().sin(), 0.0)
  shape_by(cloth, p => {
    angle = p.dot(along) / radius
    p + along * (radius * (angle.sin() - angle)) + vector(0.0, 0.0, radius * (1.0 - angle.cos()))
  })
}

test "any regular mesh is as stiff to roll up as its fabric, in any direction" (
  aspect: Aspect,
  diagonals: Diagonals,
  figures: Figures,
  bearing: u16,
) {
  (length, width, fabric) = (0.01, 0.01 / F64(aspect), figures.fabric())

  // These sheets' edges cancel out, which leaves the energy of four oblongs in the middle.
  energy = [(8, 8, 1.0), (8, 6, -1.0), (6, 8, -1.0), (6, 6, 1.0)].sum(((columns, rows, sign)) => {
    mesh = oblongs(columns, rows, length, width, diagonals)
    cloth = pinned(mesh, "1,{columns + 1},{mesh.points.size}", fabric)
    sign * cloth.energy(rolled(cloth, bearing, radius: 1.0)).bending
  })

  expect (energy / (0.5 * fabric.bending * 4.0 * length * width)).is_near(1.0, 0.01)
}

test "a triangle that's shrunk has the energy that README.md gives for pushing and squashing" {
  corners = [vector(0.0, 0.0, 0.0), vector(0.3, 0.0, 0.0), vector(0.0, 0.4, 0.0)]
  fabric = Fabric { ..jelly, bending: each(0.001, 0.1) }  // The stiffer one doesn't give way.
  cloth = pinned(Mesh { points: copy corners[..], triangles: [[0, 1, 2]] }, "1-3", fabric)
  scales = [each(0.9, 0.7, 0.3), each(1.0, 0.9, 0.7, 0.3)]
  slack = min(fabric.stretch, 50.0 * math.pi * math.pi * fabric.bending / (0.5 * 0.5))
  pushing = scales.sum(scale => slack * (scale - 1.0).powi(2) / 2.0)
  kept = scales[0] * scales[1]
  squashing = fabric.stretch * max(0.5 - kept, 0.0).powi(4) / kept
  energy = cloth.energy(shape_by(cloth, p => vector(p.x * scales[0], p.y * scales[1], 0.0)))
  expect energy.stretch.is_near(0.06 * (pushing + squashing), 1e-14)
}

fn nudged(shape: Shape, nudge: [Vector], amount: F64) -> List<Vector> {
  List.filled_by(shape.size, point => shape[point] + nudge[point] * amount)
}

// Simpson's rule: where along a nudge to sample a slope, and the sample's weight in the average.
// One sample in the middle isn't accurate enough beside a triangle that has nearly collapsed.
const samples = [(-1.0, 1.0 / 6.0), (0.0, 4.0 / 6.0), (1.0, 1.0 / 6.0)]

// A random shape. Shrunk to 0.6 of its width, most of its triangles resist being squashed.
fn crumpled(cloth: Cloth, seed: Int, scale: F64) -> List<Vector> {
  nudged(shape_by(cloth, point => point * scale), noise(9, seed, 0.02), scale)
}

fn uneven_swatch(seed: Int, is_bumpy: Bool) -> Cloth {
  sheet = uneven_grid(2, 2, seed)
  pinned(if is_bumpy { bumpy(sheet, seed + 3) } else { sheet }, "1,3,7", jelly)
}

test "the forces are the slope of the energy" (seed: u16) {
  cloth = uneven_swatch(seed, is_bumpy: each(false, true))
  shape = crumpled(cloth, Int(seed) + 1, each(1.0, 0.6))
  for point, motion in noise(9, Int(seed) + 2, 1e-7) {
    var nudge = cloth.flat_shape(), force = Vector.zero()
    nudge[point] = motion
    for (amount, weight) in samples {
      force += cloth.forces(nudged(shape, nudge, amount))[point] * weight
    }

    (behind, ahead) = (nudged(shape, nudge, -1.0), nudged(shape, nudge, 1.0))
    work = (cloth.energy(behind).total - cloth.energy(ahead).total) / 2.0
    expect work.is_near(force.dot(motion), 1e-13 * (1.0 + force.length()))
  }
}

fn expect_stiffness(cloth: Cloth, shape: Shape, nudge: [Vector]) {
  (behind, ahead) = (nudged(shape, nudge, -1.0), nudged(shape, nudge, 1.0))
  var changes = cloth.flat_shape()
  for (amount, weight) in samples {
    changes = nudged(changes, cloth.stiffness(nudged(shape, nudge, amount)).times(nudge), weight)
  }

  (forces_behind, forces_ahead) = (cloth.forces(behind), cloth.forces(ahead))
  for point, change in changes {
    error = (forces_behind[point] - forces_ahead[point]) / 2.0 - change
    expect error.length() < 1e-13 + 1e-6 * change.length()
  }
}

// Counts the directions in which each triangle is slack.
fn slackness(cloth: Cloth, shape: Shape) -> List<Int> {
  cloth.mesh.triangles.map(([a, b, c]) => {
    (u, v) =
      (cloth.mesh.points[b] - cloth.mesh.points[a], cloth.mesh.points[c] - cloth.mesh.points[a])
    (p, q) = (u + shape[b] - shape[a], v + shape[c] - shape[a])
    (uu, uv, vv) = (p.dot(p) - u.dot(u), p.dot(q) - u.dot(v), q.dot(q) - v.dot(v))
    if uu * vv < uv * uv { 1 } else if uu < 0.0 { 2 } else { 0 }
  })
}

test "the stiffness is the slope of the forces" (seed: u16) {
  cloth = uneven_swatch(seed, is_bumpy: each(false, true))
  (shape, nudge) = (crumpled(cloth, Int(seed) + 1, each(1.0, 0.6)), noise(9, Int(seed) + 2, 1e-7))

  // The forces have no one slope where a triangle goes from slack to taut.
  (behind, ahead) = (nudged(shape, nudge, -1.0), nudged(shape, nudge, 1.0))
  if slackness(cloth, behind) == slackness(cloth, ahead) { expect_stiffness(cloth, shape, nudge) }
}

test "the stiffness is the slope of the forces where no direction is stretched more than another" (
  seed: u16,
) {
  (cloth, strain) = (uneven_swatch(seed, is_bumpy: false), each(0.3, 0.001, -0.001, -0.4))
  expect_stiffness(cloth, cloth.mesh.points.map(p => p * strain), noise(9, Int(seed) + 2, 1e-7))
}

test "there's no cloth without enough pins" {
  expect pinned(grid(2, 2), "1-3") fails pins.TooFewPins { .. }
}
