// Works out how each triangle's curvature follows from the bends of the hinges around it.
//
// Smooth cloth through the mesh's points would meet a triangle at a slight tilt, at the middle of
// each side. Those three tilts give its curvature in every direction, and the two at a hinge add up
// to its bend. Each bend is split in a way that's right for any even curvature, so the answer
// doesn't depend on how the mesh runs.
import ./folding { Hinge }
import ./geometry { Vector, diagonal, outer, vector }
import ./mesh { Mesh, Side }

// A curvature is held as its parts xx, yy and sqrt(2) xy along two axes in the pattern. So its
// length is the same whichever they are.
pub type Curvature = Vector

data Axes { x: Vector, y: Vector }

fn Axes.new(mesh: Mesh, triangle: Size) -> Axes {
  ((a, b, _), face) = (mesh.corners(triangle), mesh.area_vector(triangle))
  x = (b - a) / (b - a).length()
  Axes { x, y: (face / face.length()).cross(x) }
}

// The dot product of this with a curvature is the curvature along the line, times its length
// squared.
fn Axes.square(self, line: Vector) -> Curvature {
  (x, y) = (line.dot(@x), line.dot(@y))
  vector(x * x, y * y, 2.0.sqrt() * x * y)
}

fn edge(mesh: Mesh, side: Side) -> Vector { mesh.points[side.to] - mesh.points[side.from] }

fn height(mesh: Mesh, side: Side) -> F64 {
  2.0 * mesh.area_vector(side.triangle).length() / edge(mesh, side).length()
}

// A curvature of 1 at right angles to a side.
fn Axes.across(self, mesh: Mesh, side: Side) -> Curvature {
  along = edge(mesh, side) / edge(mesh, side).length()
  @square(@x * along.dot(@y) - @y * along.dot(@x))
}

// The dot product of this with an even curvature is the tilt that it leaves at a side.
fn Axes.tilt(self, mesh: Mesh, side: Side) -> Curvature {
  half = edge(mesh, side) * 0.5
  to_apex = mesh.points[side.apex] - mesh.points[side.from] - half
  (@square(to_apex) - @square(half)) / (2.0 * height(mesh, side))
}

// The dot product of this with an even curvature is the bend that it gives a hinge.
fn Axes.bend(self, mesh: Mesh, hinge: Hinge) -> Curvature {
  [left, right] = hinge.sides()
  @tilt(mesh, left) + @tilt(mesh, right)
}

// A fraction of a hinge's bend.
data Share { hinge: Size, fraction: F64 }

// Returns a gauge's reading of the even curvature that best fits the bends of the hinges `around`.
fn fitted(
  mesh: Mesh,
  hinges: [Hinge],
  around: [Size],
  axes: Axes,
  gauge: Curvature,
) -> List<Share> {
  var normal = diagonal(0.0), weighted = List<Curvature>()
  for hinge in around {
    [left, right] = hinges[hinge].sides()
    bend = axes.bend(mesh, hinges[hinge])
    weight = edge(mesh, left).length() / (height(mesh, left) + height(mesh, right))
    normal += outer(bend, bend) * weight
    weighted.push(bend * weight)
  }

  // Near the cloth's edge, the hinges may say little or nothing of some curvature. The diagonal
  // leaves that out, where it would otherwise be a wild guess.
  trace = normal.x.x + normal.y.y + normal.z.z
  inverse = (normal / trace + diagonal(1e-3)).inverse() else panic("it's positive definite")
  reading = inverse.apply(gauge) / trace
  List.filled_by(around.size, at => Share {
    hinge: around[at],
    fraction: weighted[at].dot(reading),
  })
}

// Returns what the left tilt at a hinge has to gain, and the right to lose, once the bend has been
// split by the triangles' heights. `around` lists the hinges of both triangles.
fn correction(mesh: Mesh, hinges: [Hinge], hinge: Hinge, around: [Size]) -> List<Share> {
  [left_side, right_side] = hinge.sides()
  axes = Axes(mesh, left_side.triangle)
  (left, right) = (height(mesh, left_side), height(mesh, right_side))
  missed = axes.tilt(mesh, left_side) - axes.bend(mesh, hinge) * (left / (left + right))

  // Triangles that make a parallelogram need none, and it's quicker to solve for fewer terms.
  if missed.length() < 0.01 * (left + right) { return [] }
  fitted(mesh, hinges, around, axes, missed)
}

// Cloth that's pinned at all three corners of a triangle can hardly curve there. With a third of
// its height, a band of pins gives about as much as a row of props does under a beam.
fn give(mesh: Mesh, is_pinned: [Bool], side: Side) -> F64 {
  is_held = mesh.triangles[side.triangle].all(point => is_pinned[point])
  height(mesh, side) / if is_held { 3.0 } else { 1.0 }
}

// What each radian of a hinge's bend adds to a triangle's curvature, by hinge.
pub type Terms = Map<Size, Curvature>

fn add_tilt(edit terms: Terms, mesh: Mesh, side: Side, tilt: [Share]) {
  curvature = Axes(mesh, side.triangle).across(mesh, side) * (2.0 / height(mesh, side))
  for Share { hinge, fraction } in tilt {
    terms.get_or_insert(hinge, Vector.zero()) += curvature * fraction
  }
}

// Nothing bends cloth across its own edge, so the tilt there is whatever curves the triangle least.
fn release(edit terms: Terms, mesh: Mesh, loose_sides: [Side]) {
  var released = List<Curvature>()
  for side in loose_sides {
    var direction = Axes(mesh, side.triangle).across(mesh, side)
    for earlier in released { direction -= earlier * earlier.dot(direction) }
    direction = direction / direction.length()
    for _, edit curvature in terms { curvature -= direction * direction.dot(curvature) }
    released.push(direction)
  }
}

// Returns the terms of each triangle.
pub fn terms(mesh: Mesh, hinges: [Hinge], is_pinned: [Bool]) -> List<Terms> {
  var hinges_of = List.filled(mesh.triangles.size, List<Size>())
  var loose_sides = mesh.sides().chunks(3).map(sides => copy sides)
  for at, hinge in hinges {
    for side in hinge.sides() {
      hinges_of[side.triangle].push(at)
      loose_sides[side.triangle].retain(other => other != side)
    }
  }

  var all = List.filled(mesh.triangles.size, Terms())
  for at, hinge in hinges {
    [left, right] = hinge.sides()
    around = Set.of(hinges_of[left.triangle] + hinges_of[right.triangle]).keys()
    gained = correction(mesh, hinges, hinge, around)
    lost = gained.map(share => Share { ..share, fraction: -share.fraction })
    (left_give, right_give) = (give(mesh, is_pinned, left), give(mesh, is_pinned, right))
    fraction = left_give / (left_give + right_give)
    add_tilt(edit all[left.triangle], mesh, left, gained + [Share { hinge: at, fraction }])
    add_tilt(
      edit all[right.triangle],
      mesh,
      right,
      lost + [Share { hinge: at, fraction: 1.0 - fraction }],
    )
  }

  for triangle, sides in loose_sides { release(edit all[triangle], mesh, sides) }
  all
}
