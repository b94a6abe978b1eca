// Tells a shape that's at rest from one that's merely balanced, as a sheet that stands on its edge
// is, and finds the way that it would topple.
import random
import ./cholesky { Factor }
import ./descent { Descent }
import ./dissection { Front }
import ./geometry { Vector, diagonal, vector }

// Factors the cloth's stiffness, with each point also tied to where it is by a spring of `damping`
// times its weight. Returns none if that's too weak to keep the cloth from buckling or toppling.
pub fn factor_damped(descent: Descent, fronts: [Front], damping: F64) -> Factor? {
  from fronts

  var matrix = descent.cloth.stiffness(descent.shape)
  for point, weight in descent.cloth.weights {
    matrix.add(point, point, diagonal(damping * weight))
  }

  cholesky.factor(matrix, fronts)
}

// Finds the motion that a damped stiffness resists least, by inverse iteration. The point that
// moves most moves by 1. The seed is fixed, so that the same input always gives the same drape.
fn softest_motion(factor: Factor, weights: [F64]) -> List<Vector> {
  var rng = random.new(1)
  var motion = weights.map(_ => vector(rng.normal(), rng.normal(), rng.normal()))
  for _ in 0..30 {
    response = factor.solve(List.filled_by(weights.size, point => motion[point] * weights[point]))
    largest = response.map(part => part.length()).max() else panic("cloth has points")
    motion = response.map(part => part / largest)
  }

  motion
}

pub type Stability = stable | topples(motion: List<Vector>) | unknown

// A shape counts as stable if `least_damping` is enough to hold it.
pub fn assess(descent: Descent, fronts: [Front], least_damping: F64) -> Stability {
  if factor_damped(descent, fronts, least_damping) is not none { return :stable }

  // The less damping there is to spare, the more the toppling motion stands out.
  for attempt in 1..=30 {
    if factor_damped(descent, fronts, least_damping * 4.0.powi(attempt)) is some(factor) {
      return :topples(softest_motion(factor, descent.cloth.weights))
    }
  }

  :unknown  // The stiffness has overflowed.
}
