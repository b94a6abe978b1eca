// Judges whether the forces on a cloth balance, at each free point and as a whole.
import ./cloth { Cloth }
import ./geometry { Vector, vector }

// How far the sum of the pulls on the pins may be from the cloth's weight, as a fraction of it.
const pull_tolerance = 1e-4

// Returns the net force on a point as a fraction of its own weight.
pub fn imbalance(cloth: Cloth, forces: [Vector], point: Size) -> F64 {
  (forces[point] / cloth.weights[point]).length()
}

pub fn is_balanced(cloth: Cloth, forces: [Vector], tolerance: F64) -> Bool {
  require forces.size == cloth.is_pinned.size, cloth.weights.size == cloth.is_pinned.size

  claim result == every point in 0..cloth.is_pinned.size {
    cloth.is_pinned[point] or (forces[point] / cloth.weights[point]).length() <= tolerance
  }

  for point, is_pinned in cloth.is_pinned {
    if not (is_pinned or imbalance(cloth, forces, point) <= tolerance) { return false }
  }

  true
}

// Adds up the pulls on the pins.
pub fn total_pull(cloth: Cloth, forces: [Vector]) -> Vector {
  require forces.size == cloth.is_pinned.size

  claim identical(result, pull_on_first(cloth.is_pinned, forces, forces.size))

  var total = Vector.zero()
  for point, force in forces {
    if cloth.is_pinned[point] { total += force }
  }

  total
}

// The sum of the forces on the pins that are among the first `count` points.
pub spec fn pull_on_first(is_pinned: [Bool], forces: [Vector], count: Int) -> Vector {
  force = forces.get(count - 1) else return Vector.zero()
  earlier = pull_on_first(is_pinned, forces, count - 1)
  if is_pinned.get(count - 1) == true { earlier + force } else { earlier }
}

// Whether the pulls add up to the weight, straight down. What's left on the free points is missing
// from the pins, so a loose tolerance on those wouldn't ensure this.
pub fn pins_carry_weight(cloth: Cloth, forces: [Vector]) -> Bool {
  (total_pull(cloth, forces) / cloth.weight() - vector(0.0, 0.0, -1.0)).length() <= pull_tolerance
}
