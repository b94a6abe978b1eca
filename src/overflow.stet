// Refuses figures and places that floats can't cope with.
import math
import ./cloth { Cloth, Fabric }
import ./geometry { Vector, negligible }
import ./mesh { Mesh, Side }

// The fabric's figures would overflow a float on this mesh, or leave a point with no weight.
pub data OutOfRange {}

pub fn OutOfRange.message(self) -> Text {
  "the fabric's figures are too large or too small to compute with"
}

pub data TooFar { point: Size }

pub fn TooFar.message(self) -> Text {
  "point {@point + 1} is placed too far from the pattern to compute with"
}

// Shapes are measured from the pattern, so if a pin went far enough, rounding would distort its
// triangles, and those that were saved wouldn't be the ones that were checked.
pub fn check_travel(mesh: Mesh, places: [Vector]) {
  for triangle, corners in mesh.triangles {
    for point in corners {
      rounding = F64.epsilon() * (places[point] - mesh.points[point]).length()
      if rounding > negligible * mesh.least_height(triangle) { fail TooFar { point } }
    }
  }
}

// The cloth's stiffness against pulling an edge's ends apart has to fit in a float. It's greatest
// where the edge is short for the area beside it.
pub fn check_edges(mesh: Mesh, edges: [List<Side>], fabrics: [Fabric]) {
  for sides in edges {
    edge = mesh.points[sides[0].to] - mesh.points[sides[0].from]
    area = math.sum_of(sides, side => mesh.area_vector(side.triangle).length())
    stiffness = fabrics[sides[0].triangle].stretch * (area / edge.length_squared())
    if not stiffness.is_finite() { fail OutOfRange {} }
  }
}

// Each point has to have some weight, and the whole cloth's weight and energy have to be finite.
pub fn check_totals(cloth: Cloth) {
  has_weight =
    cloth.weights.all(weight => weight >= F64.smallest_normal()) and cloth.weight().is_finite()
  if not (has_weight and cloth.energy(cloth.flat_shape()).total.is_finite()) { fail OutOfRange {} }
}
