import ./geometry { Vector, vector }
import ./hanging { hang }
import ./solver { Limits }
import ./swatches { cotton, grid, jelly, moved, pinned, placed, table_of, tilted, uneven_grid }
import ./cloth { Fabric }

// It's cut short, and has no symmetry, so no two of its figures are alike.
fn lopsided() -> Drape {
  cloth = pinned(tilted(uneven_grid(2, 2, 1), 20.0), "1,2,4", jelly)
  solver.solve(hang(cloth), Limits { tolerance: 1e-3, max_steps: 2 })
}

test "the summary gives the figures of the last accepted step" {
  drape = lopsided()
  (cloth, moves) = (drape.descent.cloth, drape.descent.shape)
  forces = cloth.forces(moves)
  worst = [2, 4, 5, 6, 7, 8].map(point => forces[point].length() / cloth.weights[point]).max()
  expect summary(drape, has_places: false) == """
    unfinished after 2 steps: the cloth was still moving, so raise --max-steps
    energy: {brief(cloth.energy(moves).total)} J
    weight of the cloth: {brief(cloth.weights.sum())} N
    downward pull on the pins: {brief(-forces[0].z - forces[1].z - forces[3].z)} N
    largest net force on a free point: {brief(worst else 0.0)} of its weight (tolerance 0.001)

    """
}

test "each pull is under its heading" {
  drape = lopsided()
  forces = drape.descent.cloth.forces(drape.descent.shape)
  expect pulls(drape).starts_with("point,pull_x_N,pull_y_N,pull_z_N,pull_N\n")
  table = table_of(pulls(drape))
  expect table.size == 3
  for at, pin in [0, 1, 3] {
    expect table[at][..4] == [F64(pin + 1), forces[pin].x, forces[pin].y, forces[pin].z]
    expect table[at][4].is_near(forces[pin].length(), 1e-14)
  }
}

test "each part of the energy is under its heading" {
  drape = lopsided()
  expect history(drape).starts_with("step,total_J,gravity_J,stretch_J,bending_J\n")
  table = table_of(history(drape))
  expect table.size == 3
  for step, energy in drape.descent.history {
    expect table[step] == [F64(step), energy.total, energy.gravity, energy.stretch, energy.bending]
  }
}

test "a stall names its triangle as the mesh's file counts it" {
  syrup = Fabric { ..cotton, stretch: 1e-30, bending: 1e-30 }
  upright = pinned(moved(grid(1, 1), p => vector(p.x, 0.0, p.y)), "1-3", syrup)
  drape = solver.solve(hang(upright), Limits { tolerance: 1e-4, max_steps: 2000 })
  expect headline(drape).ends_with(" steps: going any lower would invert triangle 2")
}

// What's reported of a sheet whose every point is placed.
fn stretch_by(seed: Int, place_of: fn(Vector) -> Vector) -> Text {
  start = hang(placed(uneven_grid(3, 3, seed), p => place_of(p)))
  greatest_stretch(solver.solve(start, Limits { tolerance: 1e-4, max_steps: 0 }))
}

test "an even stretch is a tie, which goes to the first triangle" (seed: u16) {
  expect stretch_by(seed, p => vector(1.1 * p.x, 0.9 * p.y, 2.0)) == "10.00% in triangle 1"
  expect stretch_by(seed, p => vector(0.3, p.x, p.y) * 1.000002) == "0.0002000% in triangle 1"

  // A shear of 3/2 doubles the length of a slanting line.
  expect stretch_by(seed, p => vector(p.x + 1.5 * p.y, p.y, 0.0)) == "100.0% in triangle 1"
}

test "cloth that's only moved or pushed has no stretch" (seed: u16) {
  scale = each(1.0, 0.9)
  expect stretch_by(seed, p => p * scale) == "none"
  expect stretch_by(seed, p => vector(0.6 * p.x, p.y * scale - 7.0, 0.8 * p.x + 0.1)) == "none"
}

test "names the triangle that's stretched most" {
  cloth = placed(grid(1, 1), p => if p.x + p.y > 0.15 { p * 1.1 } else { p })
  drape = solver.solve(hang(cloth), Limits { tolerance: 1e-4, max_steps: 0 })
  expect greatest_stretch(drape) == "20.00% in triangle 2"
}
