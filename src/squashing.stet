// A triangle can be pushed until it's flattened to a line, at little cost, and a run that strays
// there can't go on without inverting it. So once a triangle has lost half of its area, the stretch
// energy gains a term that grows without limit as the rest is lost.
import ./geometry { Block, Shape, Vector, area_vector, outer, vector }
import ./mesh { Mesh }
import ./sparse { Matrix }

// The fraction of its flat area below which a triangle resists.
const onset = 0.5

pub data Facet {
  points: [Size; 3],
  flat: [Vector; 3],  // the side opposite each point, in the flat pattern
  flat_area: F64,
  stiffness: F64,  // N/m
}

pub fn Facet.new(mesh: Mesh, triangle: Size, stiffness: F64) -> Facet {
  Facet {
    points: mesh.triangles[triangle],
    flat: mesh.opposite_sides(triangle),
    flat_area: mesh.area_vector(triangle).length(),
    stiffness,
  }
}

// A facet that resists. `push` and `slope` are the energy's first and second derivatives by area.
data Squash { sides: [Vector; 3], normal: Vector, area: F64, energy: F64, push: F64, slope: F64 }

// The energy is stiffness * flat area * (onset - fraction)^4 / fraction.
fn Facet.squash(self, shape: Shape) -> Squash? {
  [a, b, c] = @points
  sides = [
    @flat[0] + (shape[c] - shape[b]),
    @flat[1] + (shape[a] - shape[c]),
    @flat[2] + (shape[b] - shape[a]),
  ]
  face = area_vector(sides[0], sides[1])
  area = face.length()
  fraction = area / @flat_area
  if fraction >= onset { return none }

  lost = onset - fraction
  ratio = lost / fraction
  Squash {
    sides,
    normal: face / area,
    area,
    energy: @stiffness * @flat_area * ratio * lost * lost * lost,
    push: -@stiffness * ratio * lost * lost * (4.0 + ratio),
    slope: @stiffness / @flat_area * ratio * lost * (12.0 + 8.0 * ratio + 2.0 * ratio * ratio),
  }
}

fn Squash.area_gradient(self, k: Size) -> Vector { @normal.cross(@sides[k]) * 0.5 }

pub fn Facet.energy(self, shape: Shape) -> F64 { @squash(shape)?.energy else 0.0 }

pub fn Facet.add_forces(self, shape: Shape, edit forces: [Vector]) {
  squash = @squash(shape) else return
  for k, point in @points { forces[point] -= squash.area_gradient(k) * squash.push }
}

// The matrix that takes v to `a.cross(v)`.
fn crossing(a: Vector) -> Block {
  Block { x: vector(0.0, a.z, -a.y), y: vector(-a.z, 0.0, a.x), z: vector(a.y, -a.x, 0.0) }
}

// Returns the stiffness between two corners, apart from what comes of their sharing a side.
fn Squash.block(self, j: Size, k: Size) -> Block {
  outer(@area_gradient(j), @area_gradient(k)) * @slope
    + outer(@normal, @normal) * (@push * @sides[j].dot(@sides[k]) / (4.0 * @area))
}

pub fn Facet.add_stiffness(self, shape: Shape, edit matrix: Matrix) {
  squash = @squash(shape) else return
  shear = crossing(squash.normal) * (-0.5 * squash.push)
  for k, point in @points {
    next = (k + 1) % 3
    matrix.add(point, point, squash.block(k, k))
    matrix.add(point, @points[next], squash.block(k, next) + shear)
  }
}
