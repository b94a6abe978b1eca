// The accepted steps of a run. The solver proposes steps, and only this module can accept one, so
// these rules hold however the solver behaves.
import ./cloth { Cloth, Energy, Fabric }
import ./geometry { Vector }
import ./inversion
import ./route { Route }

pub type Descent {
  pub readonly cloth: Cloth,
  pub readonly shape: List<Vector>,
  pub readonly history: List<Energy>,  // the energy at step 0, and then after each step
}
  claim @history.size > 0 and @shape.size == @cloth.is_pinned.size

  // The energy never rises, and the latest one is that of the shape.
  claim every step in 1..@history.size { @history[step].total <= @history[step - 1].total }
  claim identical(@history[@history.size - 1], @cloth.energy(@shape))

  // A pinned point never moves from its place.
  claim every point in 0..@shape.size {
    if @cloth.is_pinned[point] {
      @shape[point] == @cloth.places[point] - @cloth.mesh.points[point]
    }
  }

  // The shape only changes by a step that inverts nothing.
  claim every method {
    identical(@cloth, old @cloth)
      and (identical(@shape, old @shape) or inversion.inverts_nothing(@cloth, old @shape, @shape))
  }

pub type Verdict = accepted | energy_rises | inverts(triangle: Size)

pub fn Descent.new(route: Route) -> Descent {
  require route.shape.size == route.cloth.is_pinned.size, route.cloth.is_at_places(route.shape)

  // A run starts where a route ends, so every shape is reached from the pattern by checked steps.
  claim result.history.size == 1
  claim identical(result.cloth, route.cloth) and identical(result.shape, route.shape)

  Route { cloth, shape } = route
  Descent { history: [cloth.energy(shape)], shape, cloth }
}

// Starts another run from this shape, in cloth that's this many times as stiff to bend.
pub fn Descent.starched(self, starch: F64) -> Descent {
  // So this is no way around the checked steps.
  claim if succeeds {
    identical(result.shape, @shape) and identical(result.cloth.mesh, @cloth.mesh)
  }

  fabrics = @cloth.fabrics.map(fabric => Fabric { ..fabric, bending: fabric.bending * starch })
  cloth = @cloth.remade(fabrics)
  Descent { history: [cloth.energy(@shape)], shape: @shape, cloth }
}

pub fn Descent.energy(self) -> F64 { @history[@history.size - 1].total }

pub fn Descent.steps(self) -> Size { @history.size - 1 }

// Moves each free point by its part of `step`, unless that would break a rule.
pub fn Descent.try_step(edit self, step: [Vector]) -> Verdict {
  require step.size == @shape.size

  claim identical(@cloth, old @cloth)
  claim if result is :accepted {
    inversion.inverts_nothing(@cloth, old @shape, @shape)
      and identical(@history, old @history + [@cloth.energy(@shape)])
  } else {
    identical(self, old self)
  }

  next = List.filled_by(@shape.size, point => {
    if @cloth.is_pinned[point] { @shape[point] } else { @shape[point] + step[point] }
  })

  if inversion.find(@cloth, @shape, next) is some(triangle) { return :inverts(triangle) }
  energy = @cloth.energy(next)
  if not (energy.total <= @energy() and energy.total.is_finite()) { return :energy_rises }
  @shape = next
  @history.push(energy)
  :accepted
}
