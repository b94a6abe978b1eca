// Moves cloth as if it were a board.
import extra/space
import ./geometry { Block, Vector }

// `turn` is along the axis through `pivot`, and as long as the angle in radians.
pub data Motion { pivot: Vector, turn: Vector, shift: Vector }

// Returns how far a point has moved after this fraction of the motion.
pub fn Motion.offset(self, point: Vector, fraction: F64) -> Vector {
  arm = point - @pivot
  space.Quat.from_rotation_vector(@turn * fraction).rotate(arm) - arm + @shift * fraction
}

// Returns the turn that best lines some vectors up with their goals, given the sum of
// `outer(goal, vector)`. By Horn's method, its quaternion is a matrix's leading eigenvector.
pub fn best_turn(pairs: Block) -> Vector {
  largest = pairs.x.abs().max(pairs.y.abs()).max(pairs.z.abs()).max_abs_component()
  if largest == 0.0 { return Vector.zero() }

  // Adding 9 along the diagonal leaves no eigenvalue below zero.
  Block { x, y, z } = pairs / largest
  var matrix = space.Mat4 {
    columns: [
      [9.0 + x.x - y.y - z.z, x.y + y.x, z.x + x.z, y.z - z.y],
      [x.y + y.x, 9.0 - x.x + y.y - z.z, y.z + z.y, z.x - x.z],
      [z.x + x.z, y.z + z.y, 9.0 - x.x - y.y + z.z, x.y - y.x],
      [y.z - z.y, z.x - x.z, x.y - y.x, 9.0 + x.x + y.y + z.z],
    ],
  }

  // Each column of a high power is a multiple of that eigenvector, or of one of those that tie.
  for _ in 0..60 {
    square = matrix.times(matrix)
    matrix = square / [0, 1, 2, 3].sum(k => square.columns[k][k])
  }

  longest = [0, 1, 2, 3].max_by(k => matrix.columns[k][k]) else panic("there are four")
  rotation = space.Quat { parts: matrix.columns[longest] }.normalize() else panic("the trace is 1")
  rotation.to_rotation_vector()
}
