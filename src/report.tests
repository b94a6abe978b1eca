import ./geometry { vector }
import ./hanging { hang }
import ./solver { Limits }
import ./swatches { cotton, grid, jelly, moved, pinned, tilted, uneven_grid }
import ./cloth { Fabric }

// It's cut short, and has no symmetry, so no two of its figures are alike.
fn lopsided() -> Drape {
  cloth = pinned(tilted(uneven_grid(2, 2, 1), 20.0), "1,2,4", jelly)
  solver.solve(hang(cloth), Limits { tolerance: 1e-3, max_steps: 2 })
}

fn rows(table: Str) -> List<List<F64>> {
  table.lines()[1..].map(line => line.split(',').map(cell => cell.to_float() else panic("{cell}")))
}

test "the summary gives the figures of the last accepted step" {
  drape = lopsided()
  (cloth, moves) = (drape.descent.cloth, drape.descent.shape)
  forces = cloth.forces(moves)
  worst = [2, 4, 5, 6, 7, 8].map(point => forces[point].length() / cloth.weights[point]).max()
  expect summary(drape) == """
    unfinished after 2 steps: the cloth was still moving, so raise --max-steps
    energy: {brief(cloth.energy(moves).total)} J
    weight of the cloth: {brief(cloth.weights.sum())} N
    downward pull on the pins: {brief(-forces[0].z - forces[1].z - forces[3].z)} N
    largest net force on a free point: {brief(worst else 0.0)} of its weight (tolerance 0.001)

    """
}

test "each pull is under its heading" {
  drape = lopsided()
  forces = drape.descent.cloth.forces(drape.descent.shape)
  expect pulls(drape).starts_with("point,pull_x_N,pull_y_N,pull_z_N,pull_N\n")
  table = rows(pulls(drape))
  expect table.size == 3
  for at, pin in [0, 1, 3] {
    expect table[at][..4] == [F64(pin + 1), forces[pin].x, forces[pin].y, forces[pin].z]
    expect table[at][4].is_near(forces[pin].length(), 1e-14)
  }
}

test "each part of the energy is under its heading" {
  drape = lopsided()
  expect history(drape).starts_with("step,total_J,gravity_J,stretch_J,bending_J\n")
  table = rows(history(drape))
  expect table.size == 3
  for step, energy in drape.descent.history {
    expect table[step] == [F64(step), energy.total, energy.gravity, energy.stretch, energy.bending]
  }
}

test "a stall names its triangle as the mesh's file counts it" {
  syrup = Fabric { ..cotton, stretch: 1e-30, bending: 1e-30 }
  upright = pinned(moved(grid(1, 1), p => vector(p.x, 0.0, p.y)), "1-3", syrup)
  drape = solver.solve(hang(upright), Limits { tolerance: 1e-4, max_steps: 2000 })
  expect headline(drape).ends_with(" steps: going any lower would invert triangle 2")
}
