import ./cloth { Fabric }
import ./geometry { vector }
import ./hanging { hang }
import ./mesh { Mesh }
import ./swatches {
  Aspect, Diagonals, Figures, Layout, bending_length_of, beside, bias, cotton, equilateral,
  equilateral_height, grid, load_of, moved, oblongs, pinned, points_where, positions, rectangle,
  staggered, tilted, uneven_grid,
}

const usual = Limits { tolerance: 1e-4, max_steps: 2000 }

fn settle(take cloth: Cloth) -> Drape {
  drape = solve(hang(cloth), usual)
  expect drape.ending == :settled
  drape
}

// A strip that's two squares wide. Its diagonals mirror each other, so it has no reason to twist.
fn strip(squares: Size, cell: F64) -> Mesh { oblongs(squares, 2, cell, cell, :by_row) }

// Pins a strip's first squares, and returns how far its tip then moves.
fn tip_motion(mesh: Mesh, fabric: Fabric) -> Vector {
  row = mesh.points.size / 3
  clamp = "1,2,{row + 1},{row + 2},{2 * row + 1},{2 * row + 2}"
  settle(pinned(mesh, clamp, fabric)).descent.shape[2 * row - 1]
}

// Returns the angle in degrees from the edge of the pins down to a level strip's tip.
fn droop(tip_offset: Vector, overhang: F64) -> F64 {
  (-tip_offset.z).atan2(overhang + tip_offset.x).to_degrees()
}

// Returns how much a hanging rod of this length is stretched by its own weight.
fn rod_extension(fabric: Fabric, length: F64) -> F64 {
  load_of(fabric) * length * length / (2.0 * fabric.stretch)
}

fn mean(values: [F64]) -> F64 { values.sum() / F64(values.size) }

test "a stiff strip sags as far as a beam does" {
  card = Fabric { ..cotton, bending: 0.01 }
  beam = load_of(card) * 0.1.powi(4) / (8.0 * card.bending)
  mesh = each(strip(101, 0.001), grid(101, 2, 0.001))
  expect (-tip_motion(mesh, card).z / beam).is_near(1.0, 0.03)
}

// In Peirce's cantilever test, a strip that overhangs by twice its bending length droops by 43°.
test "a limp strip droops as it does in the standard test of bending" {
  bending_length = bending_length_of(cotton)
  tip = tip_motion(strip(61, bending_length / 30.0), cotton)
  expect droop(tip, 2.0 * bending_length).is_near(43.0, 1.0)
}

// Triangles that don't line up with the bend have to give way a little, or they'd stiffen it.
test "a limp strip droops as far if its triangles are equilateral or uneven" {
  cell = bending_length_of(cotton) / 10.0
  mesh = each(
    equilateral(22, 6, cell),
    rectangle(22, 6, cell, :uneven(0)),
    rectangle(22, 6, cell, :uneven(2)),
  )
  shape = settle(pinned(mesh, points_where(mesh, p => p.x < 2.4 * cell))).descent.shape
  corner = mesh.points.find_where(p => p.x > 21.9 * cell) else panic("the strip has an end")
  expect droop(shape[corner], 20.0 * cell).is_near(43.0, 2.0)
}

// Pins a level strip as far as `edge`, and checks the angle from there to each point of its tip.
// For 38 mm of cotton, the exact elastica gives 41.7°, and Peirce's formula 43°.
fn expect_standard_droop(mesh: Mesh, edge: F64) {
  shape = settle(pinned(mesh, points_where(mesh, p => p.x <= edge + 1e-9))).descent.shape
  tip = mesh.points.map(p => p.x).max() else panic("the strip has points")
  expect (tip - edge).is_near(0.038, 1e-9)
  for point, place in mesh.points {
    if place.x > tip - 1e-9 { expect 40.0 <= droop(shape[point], 0.038) <= 46.0 }
  }
}

test "a strip droops as far on the bias, in halved oblongs, or in equilateral triangles" {
  set_time_limit(120s)
  in_millimeters = each(
    bias(40, 26, (_, _) => true),
    moved(grid(40, 5, 1.0), p => vector(p.x, 5.0 * p.y, 0.0)),
    equilateral(40, 8, 1.0),
  )

  expect_standard_droop(moved(in_millimeters, p => p * 0.001), edge: 0.002)
}

// The triangles of a strip that's cut for the cantilever test.
type Cut =
  | oblongs_along(aspect: Aspect, diagonals: Diagonals)
  | oblongs_across(aspect: Aspect, diagonals: Diagonals)
  | on_the_bias(diagonals: Diagonals)
  | equilateral_along
  | equilateral_across

// Half the number of triangles along the overhang.
type Pairs = Int where 10 <= it <= 16

test "any regular strip droops as far, whichever way its mesh runs" (cut: Cut, pairs: Pairs) {
  (cell, columns) = (0.038 / F64(pairs), pairs + 2)
  mesh = match cut {
    :oblongs_along(aspect, diagonals) => oblongs(columns, 4, cell, cell / F64(aspect), diagonals)
    :oblongs_across(aspect, diagonals) => oblongs(columns, 4, cell, cell * F64(aspect), diagonals)
    :on_the_bias(diagonals) => {
      unit = bias(2 * columns, 8, (x, y) => diagonals.flips((x + y) / 2, (x - y + 8) / 2))
      moved(unit, p => p * (cell / 2.0))
    }
    :equilateral_along => equilateral(columns, 4, cell)
    :equilateral_across => moved(
      rectangle(columns, 4, cell, :edges_across),
      p => vector(p.x, p.y / equilateral_height, 0.0),
    )
  }

  expect_standard_droop(mesh, edge: 2.0 * cell)
}

test "a hanging strip lengthens as a rod does" {
  hanging = moved(grid(51, 2, 0.01), p => vector(0.0, p.y, -p.x))
  rod = rod_extension(cotton, 0.5)
  expect (-tip_motion(hanging, cotton).z / rod).is_near(1.0, 0.03)
}

// How many cells make up half a meter, so that each is from 10 to 40 mm long.
type Cells = Int where 12 <= it <= 50

// Returns the sag of an elastic catenary whose ends are level and as far apart as it was long, and
// the inward pull on each meter of its ends.
fn catenary(fabric: Fabric, length: F64) -> (F64, F64) {
  load = load_of(fabric)
  var low = 0.0, high = fabric.stretch
  for _ in 0..100 {
    pull = (low + high) / 2.0
    span = pull * length / fabric.stretch + 2.0 * pull / load * (load * length / 2.0 / pull).asinh()
    if span > length { high = pull } else { low = pull }
  }

  from_stretch = load * length * length / (8.0 * fabric.stretch)
  (from_stretch + ((high / load).hypot(length / 2.0) - high / load), high)
}

test "any band that's pinned at both ends hangs as a catenary does" (
  cells: Cells,
  layout: Layout,
  figures: Figures,
) {
  cell = 0.5 / F64(cells)
  mesh = rectangle(cells, 4, cell, layout)
  ends = points_where(mesh, p => p.x == 0.0 or p.x > 0.499)
  descent = settle(pinned(mesh, ends, figures.fabric())).descent
  var inward_pull = 0.0
  for point, force in descent.cloth.forces(descent.shape) {
    if mesh.points[point].x == 0.0 { inward_pull += force.x }
  }

  (sag, pull) = catenary(figures.fabric(), 0.5)
  expect ((descent.shape.map(offset => -offset.z).max() else 0.0) / sag).is_near(1.0, 0.05)
  expect (inward_pull / (4.0 * cell) / pull).is_near(1.0, 0.05)
}

test "any hanging strip lengthens as a rod does" (cells: Cells, layout: Layout, figures: Figures) {
  (cell, fabric) = (0.5 / F64(cells), figures.fabric())
  mesh = moved(rectangle(cells, 4, cell, layout), p => vector(0.0, p.y, -p.x))
  shape = settle(pinned(mesh, points_where(mesh, p => p.z > -1.6 * cell), fabric)).descent.shape
  var drops = List<F64>()
  for point, place in mesh.points {
    if place.z < -0.499 { drops.push(-shape[point].z) }
  }

  // It hangs from the second row of pins, which needn't be straight.
  length = 0.5 + mean(mesh.points.map(p => p.z).filter(z => -1.6 * cell < z < 0.0))
  rod = rod_extension(fabric, length)
  expect (mean(drops) / rod).is_near(1.0, 0.1)
}

// A strip of equilateral triangles that hangs from its first points, with no edge that's upright.
fn lattice(columns: Size, rows: Size, edge: F64) -> Mesh {
  unit = staggered(columns, rows, has_straight_sides: false)
  moved(unit, p => vector(p.x, 0.0, -p.y * equilateral_height) * edge)
}

// Cotton's triangles only give way if they're over 1.57 mm long.
test "a strip with no upright edges lengthens as a rod does, whether or not they give way" {
  edge = each(0.0015, 0.02)
  mesh = lattice(30, 31, edge)
  length = 30.0 * edge * equilateral_height
  rod = rod_extension(cotton, length)
  hem = settle(pinned(mesh, "1-62")).descent.shape[31 * 31 + 15]
  expect (-hem.z / rod).is_near(1.0, 0.05)
}

test "a strip that leans curls right over" {
  mesh = tilted(grid(1, 20, 0.01), 80.0)
  hung = positions(mesh, settle(pinned(mesh, "1-4")).descent.shape)
  expect hung.points[41].z < -0.1
  expect hung.area_vector(39).dot(mesh.area_vector(39)) < 0.0
}

const chiffon = Fabric { density: 0.04, stretch: 500.0, bending: 5e-7 }

test "an upright panel falls over its pins and hangs without tucks" {
  set_time_limit(120s)
  (pins, fabric, highest) = each(("1-26", cotton, -1.04), ("157-182", chiffon, 0.13))
  panel = moved(grid(12, 24, 0.05), p => vector(p.x, 0.0, p.y))
  top = settle(pinned(panel, pins, fabric)).descent.shape.last_items(13)
  expect top.all(offset => 1.2 + offset.z < highest)
}

// A panel with a band of pins across it. `skirt` is how many rows of squares are below the band.
data Panel { edge: Edge, columns: Columns, skirt: Skirt, diagonals: Diagonals, figures: Figures }
type Edge = Int where 10 <= it <= 50  // in millimeters
type Columns = Int where 1 <= it <= 4
type Skirt = Int where 0 <= it <= 3

// Stands a panel at this angle to the floor. Returns how far below its pins each point of its top
// edge ends up, as a fraction of the length that stood above them.
fn Panel.drops(self, degrees: F64) -> List<F64> {
  // A shorter one would lose over 5% of its length to the arch that any cloth makes at its pins.
  (fabric, edge) = (@figures.fabric(), F64(@edge) / 1000.0)
  bending_length = bending_length_of(fabric)
  free_rows = max((12.0 * bending_length / edge).ceil().to_int() else panic("it's finite"), 16)

  flat = oblongs(@columns, @skirt + 1 + free_rows, edge, edge, @diagonals)
  mesh = if degrees == 90.0 {
    moved(flat, p => vector(p.x, 0.0, p.y))
  } else {
    tilted(flat, degrees)
  }

  (first_pin, last_pin) = (@skirt * (@columns + 1), (@skirt + 2) * (@columns + 1) - 1)
  shape = settle(pinned(mesh, "{first_pin + 1}-{last_pin + 1}", fabric)).descent.shape
  List.filled_by(@columns + 1, back => {
    point = shape.size - 1 - back
    (mesh.points[last_pin].z - mesh.points[point].z - shape[point].z) / (F64(free_rows) * edge)
  })
}

// How many degrees short of upright a panel stands.
type Lean = Int where 0 <= it <= 20

test "any panel that falls over a band of pins hangs straight, however steeply it stood" (
  panel: Panel,
  lean: Lean,
) {
  set_time_limit(120s)
  leaning = panel.drops(53.0)
  for point, drop in panel.drops(90.0 - F64(lean)) {
    expect drop > 0.85 and drop.is_near(leaning[point], 0.05)
  }
}

// A strip buckles under its own weight once it's taller than 1.99 times its bending length.
test "a strip that stands exactly upright stays up only if it's short" {
  bending_length = bending_length_of(cotton)
  (height, least_drop, most_drop) = each((1.9, 0.0, 1e-4), (2.1, 0.05, 0.5), (8.0, 1.5, 2.0))
  upright = moved(strip(41, height * bending_length / 40.0), p => vector(0.0, p.y, p.x))
  expect least_drop < -tip_motion(upright, cotton).z / (height * bending_length) < most_drop
}

// The table's edge crosses the mesh at every angle, so the cloth can't just fold along its edges.
// With only two or three triangles from there to the hem, the crests of its folds stand out more.
test "a cloth hangs down all around a round table, without stretching to do so" {
  set_time_limit(120s)
  (cells, least_drop) = each((10, 0.6), (16, 0.7))
  mesh = moved(uneven_grid(cells, cells, 1), p => p * (10.0 / F64(cells)))
  middle = vector(0.5, 0.5, 0.0)
  shape = settle(pinned(mesh, points_where(mesh, p => (p - middle).length() < 0.25))).descent.shape
  for point, place in mesh.points {
    distance = (place - middle).length()
    if distance > 0.45 { expect -shape[point].z > least_drop * (distance - 0.25) }

    for other in 0..point {
      apart = place - mesh.points[other]
      expect (apart + shape[point] - shape[other]).length() < 1.01 * apart.length()
    }
  }
}

test "any pinned swatch settles, and its pins carry its weight" (seed: u16, extra_pin: u8) {
  mesh = tilted(uneven_grid(3, 3, seed), F64(seed % 360))
  limits = Limits { ..usual, tolerance: each(1e-4, 0.999) }
  drape = solve(hang(pinned(mesh, "1,2,5,{extra_pin % 16 + 1}")), limits)
  expect drape.ending == :settled

  cloth = drape.descent.cloth
  var pull = Vector.zero()
  for point, force in cloth.forces(drape.descent.shape) {
    if cloth.is_pinned[point] { pull += force }
  }

  weight = cloth.weights.sum()
  expect (pull + vector(0.0, 0.0, weight)).length() <= 1e-4 * weight
}

test "a stretchy knit that slumps over its pins isn't trapped by a squashed triangle" {
  knit = Fabric { density: 0.25, stretch: 30.0, bending: 3e-6 }
  upright = moved(grid(3, 3), p => vector(p.x, 0.0, p.y))
  _ = settle(pinned(upright, each("1,2,5", "2,3,6", "3,6,7", "3,4,7"), knit))
}

test "a scrap beside a large piece settles too" {
  drape = settle(pinned(beside(grid(1, 1, 1.0), grid(1, 1, 0.001)), "1-7"))
  expect drape.descent.shape[7].z < 0.0
}

test "cloth that's pinned everywhere is settled as it is" {
  expect settle(pinned(grid(1, 1), "1-4")).descent.steps() == 0
}

test "a run that's cut short isn't settled" {
  max_steps = each(0, 3)
  drape = solve(hang(pinned(grid(2, 2), "1,2,4")), Limits { ..usual, max_steps })
  expect drape.ending == :out_of_steps and drape.descent.steps() == max_steps
}

test "a run stalls if rounding keeps it from its tolerance" {
  drape = solve(hang(pinned(grid(2, 2), "1,2,4")), Limits { ..usual, tolerance: 1e-30 })
  expect drape.ending == :stalled(none)
}

// This cloth is so light that its energy rounds to zero, so each try is a step that doesn't lower
// it.
test "a run stalls after 60 tries that don't lower the energy" {
  cloth = pinned(uneven_grid(2, 2, 1), "1,2,4", Fabric { ..cotton, density: 1e-200 })
  drape = solve(hang(cloth), Limits { ..usual, tolerance: 1e-30 })
  expect drape.ending == :stalled(none) and drape.descent.steps() == 60
}

// Limp cloth that hardly stretches has over 60 failed tries on its long way down.
test "tries that fail only make a stall if they're in a row" {
  gauze = Fabric { density: 0.03, stretch: 1e7, bending: 1e-7 }
  upright = pinned(moved(grid(4, 4), p => vector(p.x, 0.0, p.y)), "1,2,6", gauze)
  expect solve(hang(upright), Limits { ..usual, max_steps: 20_000 }).ending == :settled
}

test "a run stalls, and names the triangle, if the cloth is too weak to keep its triangles whole" {
  syrup = Fabric { ..cotton, stretch: 1e-30, bending: 1e-30 }
  upright = moved(grid(1, 1), p => vector(p.x, 0.0, p.y))
  expect solve(hang(pinned(upright, "1-3", syrup)), usual).ending == :stalled(1)
}
