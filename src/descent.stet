// The accepted steps of a run. The solver proposes steps, and only this module can accept one, so
// these rules hold however the solver behaves.
import ./cloth { Cloth, Energy }
import ./geometry { Vector }
import ./inversion

pub type Descent {
  pub readonly cloth: Cloth,
  pub readonly shape: List<Vector>,
  pub readonly history: List<Energy>,  // the flat pattern's energy, and then each step's
}
  claim @history.size > 0 and @shape.size == @cloth.is_pinned.size

  // The energy never rises, and the latest one is that of the shape.
  claim every step in 1..@history.size { @history[step].total <= @history[step - 1].total }
  claim identical(@history[@history.size - 1], @cloth.energy(@shape))

  // A pinned point never moves.
  claim every point in 0..@shape.size {
    if @cloth.is_pinned[point] { @shape[point] == Vector.zero() }
  }

  // The shape only changes by a step that inverts nothing.
  claim every method {
    identical(@cloth, old @cloth)
      and (identical(@shape, old @shape) or inversion.inverts_nothing(@cloth, old @shape, @shape))
  }

pub type Verdict = accepted | energy_rises | inverts(triangle: Size)

pub fn Descent.new(take cloth: Cloth) -> Descent {
  // A run starts from the pattern as it lies, so every other shape is reached by checked steps.
  claim result.history.size == 1 and every offset in result.shape { offset == Vector.zero() }

  shape = cloth.flat_shape()
  Descent { history: [cloth.energy(shape)], shape, cloth }
}

pub fn Descent.energy(self) -> F64 { @history[@history.size - 1].total }

pub fn Descent.steps(self) -> Size { @history.size - 1 }

// Moves each free point by its part of `step`, unless that would break a rule.
pub fn Descent.try_step(edit self, step: [Vector]) -> Verdict {
  require step.size == @shape.size

  claim identical(@cloth, old @cloth)
  claim if result is :accepted {
    inversion.inverts_nothing(@cloth, old @shape, @shape)
      and identical(@history, old @history + [@cloth.energy(@shape)])
  } else {
    identical(self, old self)
  }

  next = List.filled_by(@shape.size, point => {
    if @cloth.is_pinned[point] { Vector.zero() } else { @shape[point] + step[point] }
  })

  if inversion.find(@cloth, @shape, next) is some(triangle) { return :inverts(triangle) }
  energy = @cloth.energy(next)
  if not (energy.total <= @energy() and energy.total.is_finite()) { return :energy_rises }
  @shape = next
  @history.push(energy)
  :accepted
}
