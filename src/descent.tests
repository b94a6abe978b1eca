import ./geometry { vector }
import ./swatches { grid, pinned }

fn lift(height: F64) -> List<Vector> { List.filled(4, vector(0.0, 0.0, height)) }

test "accepts a step down, and moves only the free points" {
  var descent = Descent(Route(pinned(grid(1, 1), "1-3")))
  expect descent.try_step(lift(-1e-4)) == :accepted
  expect descent.shape.map(offset => offset.z) == [0.0, 0.0, 0.0, -1e-4]
  expect descent.steps() == 1 and descent.history[0].total == 0.0 and descent.energy() < 0.0
}

test "rejects a step up, and one so far down that it stretches the cloth" {
  var descent = Descent(Route(pinned(grid(1, 1), "1-3")))
  expect descent.try_step(lift(each(1e-9, -0.1))) == :energy_rises
  expect descent.steps() == 0 and descent.shape == lift(0.0)
}

test "rejects a step that inverts a triangle, though it lowers the energy" {
  putty = cloth.Fabric { density: 1.0, stretch: 1e-6, bending: 1e-12 }
  var descent = Descent(Route(pinned(grid(1, 1), "1-3", putty)))
  var step = lift(0.0)
  step[3] = vector(-0.08, -0.08, -0.05)
  expect descent.cloth.energy(step).total < 0.0
  expect descent.try_step(step) == :inverts(1)
  expect descent.steps() == 0
}
