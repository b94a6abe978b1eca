// Decides whether a step would collapse a triangle or turn one inside out. A triangle is compared
// with itself just before the step, and not with the flat pattern, so cloth may curl right over.
import ./cloth { Cloth }
import ./geometry { Shape, Vector, area_vector }

// A triangle has collapsed once it's down to this fraction of its flat area.
const collapsed_fraction = 1e-3

fn sides(cloth: Cloth, shape: Shape, triangle: Size) -> (Vector, Vector) {
  [a, b, c] = cloth.mesh.triangles[triangle]
  points = cloth.mesh.points
  (points[b] - points[a] + (shape[b] - shape[a]), points[c] - points[a] + (shape[c] - shape[a]))
}

// Returns a triangle's area in the shape `after`, as seen from the side that it faced in `before`.
// That's negative if it now shows its back.
fn area_facing_as_before(cloth: Cloth, before: Shape, after: Shape, triangle: Size) -> F64 {
  (first, second) = sides(cloth, before, triangle)
  (new_first, new_second) = sides(cloth, after, triangle)
  face = area_vector(first, second)
  area_vector(new_first, new_second).dot(face) / face.length()
}

// As the corners move in straight lines, that area follows a parabola, which can dip through zero
// and come back. Returns its lowest value, if that's partway through the step.
fn dip_in_area(cloth: Cloth, before: Shape, after: Shape, triangle: Size) -> F64? {
  (first, second) = sides(cloth, before, triangle)
  (new_first, new_second) = sides(cloth, after, triangle)
  (first_change, second_change) = (new_first - first, new_second - second)
  face = area_vector(first, second)
  normal = face / face.length()
  slope = (area_vector(first_change, second) + area_vector(first, second_change)).dot(normal)
  curve = area_vector(first_change, second_change).dot(normal)
  if 0.0 < -slope < 2.0 * curve { face.length() - slope * slope / (4.0 * curve) } else { none }
}

fn collapsed_area(cloth: Cloth, triangle: Size) -> F64 {
  collapsed_fraction * cloth.mesh.area_vector(triangle).length()
}

// A hinge that closes right up and opens on the other side seems to have swung by over half a turn.
// For folds of 2 tan(angle / 2), half a turn is where their product is -4.
fn stays_open(fold_before: F64, fold_after: F64) -> Bool { fold_before * fold_after > -4.0 }

pub spec fn inverts_nothing(cloth: Cloth, before: Shape, after: Shape) -> Bool {
  (every triangle in 0..cloth.mesh.triangles.size {
    area_facing_as_before(cloth, before, after, triangle) > collapsed_area(cloth, triangle)
  }) and every hinge in cloth.hinges { stays_open(hinge.fold(before), hinge.fold(after)) }
}

// Returns a triangle that the step would invert. Each test is one that a NaN fails.
pub fn find(cloth: Cloth, before: Shape, after: Shape) -> Size? {
  claim if result is none { inverts_nothing(cloth, before, after) }

  for triangle in 0..cloth.mesh.triangles.size {
    least = collapsed_area(cloth, triangle)
    if not area_facing_as_before(cloth, before, after, triangle) > least { return triangle }
    if dip_in_area(cloth, before, after, triangle) is some(area) and not area > least {
      return triangle
    }
  }

  for hinge in cloth.hinges {
    if not stays_open(hinge.fold(before), hinge.fold(after)) { return hinge.triangle }
  }

  none
}
