// Lowers the cloth's energy until its forces balance.
import ./balance
import ./cloth { Cloth }
import ./descent { Descent }
import ./dissection
import ./geometry { Vector }
import ./search { Ending, Search }
import ./stability
import ./standing

// `tolerance` is the net force that may be left on a free point, as a fraction of its weight.
pub data Limits { tolerance: F64, max_steps: Size }

// A finished run.
pub type Drape {
  pub readonly descent: Descent,
  pub readonly tolerance: F64,
  pub readonly ending: Ending,
}
  // A run is only called settled if the forces on every free point balance.
  claim if @ending is :settled {
    balance.is_balanced(@descent.cloth, @descent.cloth.forces(@descent.shape), @tolerance)
  }

  // Whatever the tolerance, the pulls on its pins then add up to its weight, to 1 part in 10,000.
  claim if @ending is :settled { pull_error(@descent) <= 1e-4 }

// How far the sum of the pulls is from the cloth's weight, straight down, as a fraction of it.
spec fn pull_error(descent: Descent) -> F64 {
  forces = descent.cloth.forces(descent.shape)
  pull = balance.pull_on_first(descent.cloth.is_pinned, forces, forces.size)
  (pull / descent.cloth.weights.sum() - geometry.vector(0.0, 0.0, -1.0)).length()
}

fn is_at_rest(cloth: Cloth, forces: [Vector], tolerance: F64) -> Bool {
  balance.is_balanced(cloth, forces, tolerance) and balance.pins_carry_weight(cloth, forces)
}

// The same input always gives the same drape, so this may not read the clock, a fresh random number
// or the count of cores.
pub fn solve(take start: Descent, limits: Limits) -> Drape uses nothing {
  claim identical(result.descent.cloth, (old start).cloth)
    and identical(result.tolerance, limits.tolerance)

  // A shape that's balanced is only called settled once it has passed the test for toppling.
  claim if result.ending is :settled {
    any stability.assess(tested, _, _) returned :stable { identical(tested, result.descent) }
  }

  cloth = start.cloth
  fronts = dissection.plan(cloth.stiffness(start.shape), cloth.mesh.points, cloth.free_points())
  var search = Search(cloth, fronts), descent = start
  standing.let_down(edit descent, fronts, limits.max_steps)
  tolerance = limits.tolerance
  loop {
    ending = search.take_round(
      edit descent,
      has_steps_left: descent.steps() < limits.max_steps,
      balances: (hung, forces) => is_at_rest(hung, forces, tolerance),
      is_progress: _ => true,
    )

    if ending is some(reached) { return Drape { descent, tolerance, ending: reached } }
  }
}
