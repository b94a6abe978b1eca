// Lowers the cloth's energy until its forces balance, by Newton's method.
//
// Far from the answer, Newton's step is too bold, or isn't downhill at all. So each point is also
// tied to where it is by a spring of `damping` times its weight, which lets a loose point fall
// 1 / damping meters in a step. The damping rises when steps fail, and fades while they succeed.
import ./cholesky { Factor }
import ./cloth { Cloth }
import ./descent { Descent }
import ./dissection { Front }
import ./geometry { Vector, diagonal }

// `tolerance` is the net force that may be left on a free point, as a fraction of its weight.
pub data Limits { tolerance: F64, max_steps: Size }

// `blocked_by` is a triangle that the last steps to be tried would have inverted.
pub type Ending = settled | stalled(blocked_by: Size?) | out_of_steps

// A finished run.
pub type Drape {
  pub readonly descent: Descent,
  pub readonly tolerance: F64,
  pub readonly ending: Ending,
}
  // A run is only called settled if the forces on every free point balance.
  claim if @ending is :settled {
    @descent.cloth.is_balanced(@descent.cloth.forces(@descent.shape), @tolerance)
  }

// A run has stalled once this many rounds in a row have failed to lower the energy.
const patience = 60

// How often a step is halved before it's given up.
const max_halvings = 5

// What the search carries from one round to the next.
type Search { damping: F64, least_damping: F64, blocked_by: Size? = none }

fn Search.new(cloth: Cloth) -> Search {
  // The first step may drop a point by a tenth of the cloth's size. The least damping is a
  // hundredth of what gravity gives a pendulum of that size, which is too little to slow the end.
  size = cloth.mesh.extent(List.filled_by(cloth.mesh.points.size, point => Size(point)))
  Search { damping: 10.0 / size, least_damping: 0.01 / size }
}

// Returns none if the damping is too weak to make the cloth's stiffness positive definite.
fn factor_stiffness(descent: Descent, fronts: [Front], damping: F64) -> Factor? {
  var matrix = descent.cloth.stiffness(descent.shape)
  for point, weight in descent.cloth.weights {
    matrix.add(point, point, diagonal(damping * weight))
  }

  cholesky.factor(matrix, fronts)
}

// Halves a step until it's accepted, and returns the fraction of it that was.
fn Search.step_along(edit self, edit descent: Descent, step: [Vector]) -> F64? {
  var fraction = 1.0
  for _ in 0..=max_halvings {
    match descent.try_step(step.map(motion => motion * fraction)) {
      :accepted => return fraction
      :inverts(triangle) => @blocked_by = triangle
      :energy_rises => {}
    }

    fraction /= 2.0
  }

  none
}

// Takes at most one step, and adjusts the damping by how that went.
fn Search.round(edit self, edit descent: Descent, fronts: [Front], forces: [Vector]) {
  factor = factor_stiffness(descent, fronts, @damping) else {
    @damping *= 4.0
    return
  }

  @damping = match @step_along(edit descent, factor.solve(forces)) {
    some(fraction) if fraction == 1.0 => max(@damping / 3.0, @least_damping)
    some(fraction) => @damping * 0.5 / fraction
    none => @damping * 16.0
  }
}

pub fn solve(take cloth: Cloth, limits: Limits) -> Drape {
  claim identical(result.descent.cloth, old cloth) and identical(result.tolerance, limits.tolerance)

  var search = Search(cloth), descent = Descent(cloth), idle_rounds = 0
  fronts = dissection.plan(cloth.stiffness(descent.shape), cloth.mesh.points, cloth.free_points())
  tolerance = limits.tolerance
  loop {
    forces = descent.cloth.forces(descent.shape)
    if descent.cloth.is_balanced(forces, tolerance) {
      return Drape { descent, tolerance, ending: :settled }
    }

    if idle_rounds >= patience {
      return Drape { descent, tolerance, ending: :stalled(search.blocked_by) }
    }

    if descent.steps() >= limits.max_steps {
      return Drape { descent, tolerance, ending: :out_of_steps }
    }

    energy_before = descent.energy()
    search.blocked_by = none
    search.round(edit descent, fronts, forces)
    idle_rounds = if descent.energy() < energy_before { 0 } else { idle_rounds + 1 }
  }
}
