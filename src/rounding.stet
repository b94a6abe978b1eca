// Chooses the points that are saved with fewer decimals. Rounding moves a point, so it's held to
// the rules of any other step: it moves no pin, and inverts no triangle.
import ./cloth { Cloth }
import ./descent { Descent }
import ./folding { Hinge }
import ./geometry { Shape, Vector, negligible, vector }
import ./inversion
import ./obj { Decimals }

fn read_back(coordinate: F64, decimals: Decimals) -> F64 {
  obj.rounded(coordinate, decimals).to_float() else panic("an accepted shape is finite")
}

// Where a point would be once it had been rounded and read back.
fn as_saved(point: Vector, decimals: Decimals) -> Vector {
  vector(read_back(point.x, decimals), read_back(point.y, decimals), read_back(point.z, decimals))
}

// Rounding often shuts a hinge exactly, and one that's measured from the pattern may then seem
// ajar.
fn spares_hinge(hinge: Hinge, before: Shape, after: Shape) -> Bool {
  inversion.folds_gradually(hinge, before, after) and hinge.gap(after) > negligible
}

// Whether each triangle and hinge that has a rounded point has come through the rounding. The
// others are just as the run left them.
spec fn does_no_harm(cloth: Cloth, before: Shape, after: Shape, is_rounded: [Bool]) -> Bool {
  (every triangle, corners in cloth.mesh.triangles {
    if corners.any(point => is_rounded.get(point) == true) {
      inversion.stays_whole(cloth, before, after, triangle)
    }
  })
    and every hinge in cloth.hinges {
      if hinge.points.any(point => is_rounded.get(point) == true) {
        inversion.folds_gradually(hinge, before, after) and hinge.gap(after) > 1e-4
      }
    }
}

// Returns the rounded points of each triangle that would be inverted. Hinges wait until there are
// none, since an inverted triangle upsets its hinges too, through no fault of its neighbors.
fn points_at_fault(cloth: Cloth, before: Shape, after: Shape, is_rounded: [Bool]) -> List<Size> {
  claim if result.is_empty() { does_no_harm(cloth, before, after, is_rounded) }

  var points = List<Size>()
  for triangle, corners in cloth.mesh.triangles {
    if not inversion.keeps_area(cloth, before, after, triangle) {
      points.append(corners.filter(point => is_rounded[point]))
    }
  }

  if not points.is_empty() { return points }
  for hinge in cloth.hinges {
    if not spares_hinge(hinge, before, after) {
      points.append(hinge.points.filter(point => is_rounded[point]))
    }
  }

  points
}

// The run's last shape, once some of its points have been rounded.
fn saved_shape(
  descent: Descent,
  positions: [Vector],
  decimals: Decimals,
  is_rounded: [Bool],
) -> List<Vector> {
  List.filled_by(descent.shape.size, point => {
    if is_rounded[point] {
      as_saved(positions[point], decimals) - descent.cloth.mesh.points[point]
    } else {
      descent.shape[point]
    }
  })
}

// Returns whether to round each point, given where the run left it.
pub fn choose(descent: Descent, positions: [Vector], decimals: Decimals) -> List<Bool> {
  spec cloth = descent.cloth
  claim result.size == cloth.is_pinned.size

  // A pin keeps all its digits.
  claim every point, is_pinned in cloth.is_pinned {
    if is_pinned { not result[point] }
  }

  claim does_no_harm(
    cloth,
    descent.shape,
    saved_shape(descent, positions, decimals, result),
    result,
  )

  // Putting a point back can invert another of its triangles, so this goes on until none is.
  var is_rounded = descent.cloth.is_pinned.map(is_pinned => not is_pinned)
  loop {
    after = saved_shape(descent, positions, decimals, is_rounded)
    to_put_back = points_at_fault(descent.cloth, descent.shape, after, is_rounded)
    if to_put_back.is_empty() { return is_rounded }
    for point in to_put_back { is_rounded[point] = false }
  }
}
