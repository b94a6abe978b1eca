// A pinned pattern of some fabric, with its energy and forces in any shape.
import math
import ./bending { Plate }
import ./folding { Hinge }
import ./geometry { Shape, Vector, vector }
import ./mesh { Mesh }
import ./overflow
import ./pattern { Pattern }
import ./pins { Pinning }
import ./sparse { Matrix }
import ./squashing { Facet }
import ./stretching { Membrane }

const gravity = 9.80665

pub data Fabric {
  density: F64,  // kg/m^2
  stretch: F64,  // N/m: the tension for each meter of width, divided by the strain
  bending: F64,  // N m: the moment for each meter of width, divided by the curvature
}

// About how far a strip can stick out before its own weight bends it down, in meters.
pub fn Fabric.bending_length(self) -> F64 { (@bending / (@density * gravity)).cbrt() }

pub type Cloth {
  pub readonly mesh: Mesh,
  pub readonly is_pinned: List<Bool>,
  pub readonly places: List<Vector>,   // where each point is held, if it's pinned
  pub readonly weights: List<F64>,     // in newtons, for each point
  pub readonly fabrics: List<Fabric>,  // for each triangle
  pub readonly membranes: List<Membrane>,
  pub readonly facets: List<Facet>,
  pub readonly hinges: List<Hinge>,
  pub readonly plates: List<Plate>,
}
  claim @is_pinned.size == @mesh.points.size and @places.size == @mesh.points.size

// In joules, and zero for the flat pattern. The total is summed exactly and rounded once, so that
// rounding doesn't make a small fall look like a rise.
pub data Energy { total: F64, gravity: F64, stretch: F64, bending: F64 }

// Each point carries a third of each triangle that it's a corner of.
fn point_weights(mesh: Mesh, fabrics: [Fabric]) -> List<F64> {
  var weights = List.filled(mesh.points.size, 0.0)
  for triangle, corners in mesh.triangles {
    weight = mesh.area_vector(triangle).length() * fabrics[triangle].density * gravity
    for point in corners { weights[point] += weight / 3.0 }
  }

  weights
}

// Fails if the pins don't hold every piece.
pub fn Cloth.new(flat: Pattern, pinning: Pinning, fabric: Fabric) -> Cloth {
  claim if succeeds { pins.hold_every_piece(flat, pinning) }
  claim if succeeds {
    identical(result.mesh, flat.mesh)
      and identical(result.is_pinned, pinning.is_pinned)
      and identical(result.places, pinning.places)
  }

  overflow.check_travel(flat.mesh, pinning.places)
  pins.check(flat, pinning)
  cut_out(flat.mesh, pinning, List.filled(flat.mesh.triangles.size, fabric))
}

// Returns the same pattern, with the same pins, but with the given fabric for each triangle.
pub fn Cloth.remade(self, fabrics: [Fabric]) -> Cloth {
  cut_out(@mesh, Pinning { is_pinned: @is_pinned, places: @places }, fabrics)
}

fn cut_out(mesh: Mesh, pinning: Pinning, fabrics: [Fabric]) -> Cloth {
  require pinning.is_pinned.size == mesh.points.size, pinning.places.size == mesh.points.size

  edges = mesh.edges()
  overflow.check_edges(mesh, edges, fabrics)
  hinges = folding.make_hinges(mesh, edges)
  cloth = Cloth {
    mesh,
    is_pinned: pinning.is_pinned,
    places: pinning.places,
    weights: point_weights(mesh, fabrics),
    fabrics: copy fabrics,
    membranes: List.filled_by(mesh.triangles.size, at => Membrane(mesh, at, fabrics[at])),
    facets: List.filled_by(mesh.triangles.size, at => Facet(mesh, at, fabrics[at].stretch)),
    plates: bending.make_plates(mesh, hinges, pinning.is_pinned, fabrics),
    hinges,
  }

  overflow.check_totals(cloth)
  cloth
}

pub fn Cloth.flat_shape(self) -> List<Vector> { List.filled(@is_pinned.size, Vector.zero()) }

// How far a pin has to move from the flat pattern.
pub fn Cloth.travel(self, pin: Size) -> Vector { @places[pin] - @mesh.points[pin] }

pub fn Cloth.is_at_places(self, shape: Shape) -> Bool {
  require shape.size == @is_pinned.size

  claim result == every point in 0..shape.size {
    if @is_pinned[point] { shape[point] == @places[point] - @mesh.points[point] }
  }

  for point, is_pinned in @is_pinned {
    if is_pinned and shape[point] != @travel(point) { return false }
  }

  true
}

pub fn Cloth.energy(self, shape: Shape) -> Energy {
  var height = math.ExactSum.new(), stretch = math.ExactSum.new(), curving = math.ExactSum.new()
  for point, weight in @weights { height.add_product(weight, shape[point].z) }
  for membrane in @membranes { stretch.add(membrane.energy(shape)) }
  for facet in @facets { stretch.add(facet.energy(shape)) }
  bends = bending.bends(@hinges, shape)
  for plate in @plates { curving.add(plate.energy(bends)) }

  var total = copy height
  total.merge(stretch)
  total.merge(curving)
  Energy {
    total: total.value(),
    gravity: height.value(),
    stretch: stretch.value(),
    bending: curving.value(),
  }
}

// Returns the net force of gravity and the cloth on each point. At a pin, that's the pull on it.
pub fn Cloth.forces(self, shape: Shape) -> List<Vector> {
  var forces = @weights.map(weight => vector(0.0, 0.0, -weight))
  for membrane in @membranes { membrane.add_forces(shape, edit forces) }
  for facet in @facets { facet.add_forces(shape, edit forces) }
  bending.add_forces(@plates, @hinges, shape, edit forces)
  forces
}

// Returns the second derivative of the energy, which says how the forces change as points move.
pub fn Cloth.stiffness(self, shape: Shape) -> Matrix {
  var matrix = Matrix(shape.size)
  for membrane in @membranes { membrane.add_stiffness(shape, edit matrix) }
  for facet in @facets { facet.add_stiffness(shape, edit matrix) }
  bending.add_stiffness(@plates, @hinges, shape, edit matrix)
  matrix
}

pub fn Cloth.free_points(self) -> List<Size> {
  List.filled_by(@is_pinned.size, point => Size(point)).filter(point => not @is_pinned[point])
}

// In newtons.
pub fn Cloth.weight(self) -> F64 { @weights.sum() }
