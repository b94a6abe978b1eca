// Each triangle is a plate, whose energy is stiffness * curvature^2 / 2. Its curvature is a fixed
// sum of the bends of the hinges around it, which curvature.stet works out.
import ./cloth { Fabric }
import ./curvature { Curvature, Terms }
import ./folding { Hinge }
import ./geometry { Shape, Vector, diagonal, outer }
import ./mesh { Mesh }
import ./sparse { Matrix }

// `slots` says where the hinge's points are among the plate's.
data Term { hinge: Size, curvature: Curvature, slots: [Size; 4] }

pub type Plate {
  terms: List<Term>,
  points: List<Size>,  // those of its terms' hinges
  stiffness: F64,      // N m^3: the fabric's, times the triangle's flat area
}

fn Plate.new(terms: Terms, hinges: [Hinge], stiffness: F64) -> Plate {
  var plate = Plate { terms: [], points: [], stiffness }
  for hinge, curvature in terms {
    var slots: [Size; 4] = [0; 4]
    for k, point in hinges[hinge].points {
      _ = plate.points.push_unique(point)
      slots[k] = plate.points.find(point) else panic("it has been added")
    }

    plate.terms.push(Term { hinge, curvature, slots })
  }

  plate
}

// Returns a plate for each triangle.
pub fn make_plates(
  mesh: Mesh,
  hinges: [Hinge],
  is_pinned: [Bool],
  fabrics: [Fabric],
) -> List<Plate> {
  terms = curvature.terms(mesh, hinges, is_pinned)
  List.filled_by(terms.size, at => {
    Plate(terms[at], hinges, fabrics[at].bending * mesh.area_vector(at).length())
  })
}

pub fn bends(hinges: [Hinge], shape: Shape) -> List<F64> { hinges.map(hinge => hinge.bend(shape)) }

fn Plate.curvature(self, bends: [F64]) -> Curvature {
  var sum = Vector.zero()
  for term in @terms { sum += term.curvature * bends[term.hinge] }
  sum
}

pub fn Plate.energy(self, bends: [F64]) -> F64 {
  0.5 * @stiffness * @curvature(bends).length_squared()
}

// Returns the derivative of the energy by each hinge's bend.
fn moments(plates: [Plate], bends: [F64]) -> List<F64> {
  var sums = List.filled(bends.size, 0.0)
  for plate in plates {
    moment = plate.curvature(bends) * plate.stiffness
    for term in plate.terms { sums[term.hinge] += moment.dot(term.curvature) }
  }

  sums
}

pub fn add_forces(plates: [Plate], hinges: [Hinge], shape: Shape, edit forces: [Vector]) {
  for at, moment in moments(plates, bends(hinges, shape)) {
    for k, gradient in hinges[at].bend_gradients(shape) {
      forces[hinges[at].points[k]] -= gradient * moment
    }
  }
}

// Adds the stiffness that comes of the curvature changing. `gradients` has each hinge's.
fn Plate.add_stiffness(self, gradients: [[Vector; 4]], edit matrix: Matrix) {
  var slopes = List.filled(@points.size, diagonal(0.0))
  for term in @terms {
    for k, slot in term.slots {
      slopes[slot] += outer(gradients[term.hinge][k], term.curvature)
    }
  }

  for j in 0..@points.size {
    scaled = slopes[j] * @stiffness
    for k in 0..=j {
      matrix.add(@points[j], @points[k], scaled.times(slopes[k].transpose()))
    }
  }
}

pub fn add_stiffness(plates: [Plate], hinges: [Hinge], shape: Shape, edit matrix: Matrix) {
  for at, moment in moments(plates, bends(hinges, shape)) {
    hinges[at].add_stiffness(shape, moment, edit matrix)
  }

  gradients = hinges.map(hinge => hinge.bend_gradients(shape))
  for plate in plates { plate.add_stiffness(gradients, edit matrix) }
}
