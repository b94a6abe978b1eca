// Chooses the points that are saved with fewer decimals. Rounding moves a point, so it's held to
// the rules of any other step: it moves no pin, and inverts no triangle.
import ./cloth { Cloth }
import ./descent { Descent }
import ./folding { Hinge }
import ./geometry { Shape, Vector, negligible, vector }
import ./inversion
import ./obj { Decimals }

fn read_back(coordinate: F64, decimals: Decimals) -> F64 {
  obj.rounded(coordinate, decimals).to_float() else panic("an accepted shape is finite")
}

// Where a point would be once it had been rounded and read back.
fn as_saved(point: Vector, decimals: Decimals) -> Vector {
  vector(read_back(point.x, decimals), read_back(point.y, decimals), read_back(point.z, decimals))
}

// Rounding often shuts a hinge exactly, and one that's measured from the pattern may then seem
// ajar.
fn spares_hinge(hinge: Hinge, before: Shape, after: Shape) -> Bool {
  inversion.folds_gradually(hinge, before, after) and hinge.gap(after) > negligible
}

// Returns the rounded points of each triangle that would be inverted. Hinges wait until there are
// none, since an inverted triangle upsets its hinges too, through no fault of its neighbors.
fn points_at_fault(cloth: Cloth, before: Shape, after: Shape, is_rounded: [Bool]) -> List<Size> {
  var points = List<Size>()
  for triangle, corners in cloth.mesh.triangles {
    if not inversion.keeps_area(cloth, before, after, triangle) {
      points.append(corners.filter(point => is_rounded[point]))
    }
  }

  if not points.is_empty() { return points }
  for hinge in cloth.hinges {
    if not spares_hinge(hinge, before, after) {
      points.append(hinge.points.filter(point => is_rounded[point]))
    }
  }

  points
}

// Returns whether to round each point, given where the run left it.
pub fn choose(descent: Descent, positions: [Vector], decimals: Decimals) -> List<Bool> {
  Descent { cloth, shape, .. } = descent
  var is_rounded = cloth.is_pinned.map(is_pinned => not is_pinned)
  var after = List.filled_by(shape.size, point => {
    if is_rounded[point] {
      as_saved(positions[point], decimals) - cloth.mesh.points[point]
    } else {
      shape[point]
    }
  })

  // Putting a point back can invert another of its triangles, so this goes on until none is.
  loop {
    to_put_back = points_at_fault(cloth, shape, after, is_rounded)
    if to_put_back.is_empty() { return is_rounded }
    for point in to_put_back { (is_rounded[point], after[point]) = (false, shape[point]) }
  }
}
