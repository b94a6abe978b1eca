// A mesh of triangles. Code counts points and triangles from 0, and the user counts them from 1.
import ./geometry { Vector }

// The points at a triangle's corners. Their order says which side is its face.
pub type Triangle = [Size; 3]

pub data Mesh { points: List<Vector>, triangles: List<Triangle> }

// One side of a triangle, in the direction that its corners go around, and the corner opposite.
pub data Side { triangle: Size, from: Size, to: Size, apex: Size }

pub fn Mesh.sides(self) -> List<Side> {
  var sides = List<Side>()
  for triangle, corners in @triangles {
    for k in 0..3 {
      (from, to, apex) = (corners[k], corners[(k + 1) % 3], corners[(k + 2) % 3])
      sides.push(Side { triangle, from, to, apex })
    }
  }

  sides
}

// Returns, for each edge, the sides that lie along it.
pub fn Mesh.edges(self) -> List<List<Side>> {
  var by_ends = Map<(Size, Size), List<Side>>()
  for side in @sides() {
    by_ends.get_or_insert((min(side.from, side.to), max(side.from, side.to)), []).push(side)
  }

  by_ends.values()
}

pub fn Mesh.corners(self, triangle: Size) -> (Vector, Vector, Vector) {
  [a, b, c] = @triangles[triangle]
  (@points[a], @points[b], @points[c])
}

// Returns the side that's opposite each corner.
pub fn Mesh.opposite_sides(self, triangle: Size) -> [Vector; 3] {
  (a, b, c) = @corners(triangle)
  [c - b, a - c, b - a]
}

pub fn Mesh.area_vector(self, triangle: Size) -> Vector {
  (a, b, c) = @corners(triangle)
  geometry.area_vector(b - a, c - a)
}

pub fn Mesh.longest_side(self, triangle: Size) -> F64 {
  (a, b, c) = @corners(triangle)
  max((b - a).length(), max((c - b).length(), (a - c).length()))
}

// Returns a triangle's height above its longest side.
pub fn Mesh.least_height(self, triangle: Size) -> F64 {
  2.0 * @area_vector(triangle).length() / @longest_side(triangle)
}

// Returns the diagonal of the box around these points.
pub fn Mesh.extent(self, points: [Size]) -> F64 {
  var low = @points[points[0]], high = low
  for point in points {
    (low, high) = (low.min(@points[point]), high.max(@points[point]))
  }

  (high - low).length()
}
