// A triangle's stretch is measured in the direction that has lengthened most, and at right angles
// to that, where it has lengthened least. Those come from how it has moved and not from its edges,
// so cloth is as stiff whichever way its mesh runs.
//
// The triangle acts as a square of the same area, with a spring in each of those directions. A
// spring's energy is stiffness * extension^2 / 2.
//
// Pushed shorter, a spring is far less stiff, as real cloth gives way by buckling between the
// points. If it resisted as hard as it resists a pull, the mesh could only fold along its own
// edges, and a tablecloth would stay up like crumpled foil. It's squashing.stet that keeps it from
// shrinking away.
import math
import ./cloth { Fabric }
import ./geometry { Block, Shape, Vector, area_vector, diagonal, outer }
import ./mesh { Mesh }
import ./sparse { Matrix }

pub type Membrane {
  points: [Size; 3],
  square: [Vector; 2],     // two sides of a square of the same area, in the flat pattern
  gradients: [Vector; 3],  // of each point's share in the motion of the cloth between the three
  stiffness: F64,          // N/m
  slack_stiffness: F64,    // N/m, against being pushed shorter
}

// A point's share grows from none at the opposite side to all at the point.
fn gradient(opposite: Vector, normal: Vector, area: F64) -> Vector {
  normal.cross(opposite) / (2.0 * area)
}

// Returns what takes the place of the stretch stiffness when a triangle is pushed. Cloth as long
// as its longest side buckles under pi^2 * bending / length^2, which this reaches at 2% of
// shortening.
fn slack_stiffness(fabric: Fabric, sides: [Vector; 3]) -> F64 {
  longest_squared = sides.map(side => side.length_squared()).max() else panic("there are three")
  min(fabric.stretch, math.pi * math.pi * fabric.bending / longest_squared / 0.02)
}

pub fn Membrane.new(mesh: Mesh, triangle: Size, fabric: Fabric) -> Membrane {
  sides = mesh.opposite_sides(triangle)
  face = area_vector(sides[0], sides[1])
  area = face.length()
  normal = face / area
  first = sides[0] * (area.sqrt() / sides[0].length())
  Membrane {
    points: mesh.triangles[triangle],
    square: [first, normal.cross(first)],
    gradients: [
      gradient(sides[0], normal, area),
      gradient(sides[1], normal, area),
      gradient(sides[2], normal, area),
    ],
    stiffness: fabric.stretch,
    slack_stiffness: slack_stiffness(fabric, sides),
  }
}

// Returns what a shape adds to a vector that's drawn on the flat triangle.
fn Membrane.change(self, flat: Vector, shape: Shape) -> Vector {
  [a, b, c] = @points
  (shape[b] - shape[a]) * @gradients[1].dot(flat) + (shape[c] - shape[a]) * @gradients[2].dot(flat)
}

// Returns how much the square of a vector's length grows when `change` is added, without
// subtracting two that are nearly equal.
fn growth(flat: Vector, change: Vector) -> F64 { (flat * 2.0 + change).dot(change) }

// A spring in one shape.
data Spring {
  levers: [F64; 3],  // how much of each point's motion is added to the span
  span: Vector,
  length: F64,
  extension: F64,
  stiffness: F64,
}

fn Membrane.spring(self, flat: Vector, shape: Shape) -> Spring {
  change = @change(flat, shape)
  span = flat + change
  length = span.length()
  extension = growth(flat, change) / (length + flat.length())
  Spring {
    levers: [@gradients[0].dot(flat), @gradients[1].dot(flat), @gradients[2].dot(flat)],
    span,
    length,
    extension,
    stiffness: if extension >= 0.0 { @stiffness } else { @slack_stiffness },
  }
}

// Turns the square until its corners are right angles in this shape too. Its sides are then the
// directions of most and least stretch.
fn Membrane.springs(self, shape: Shape) -> [Spring; 2] {
  [u, v] = @square
  (u_change, v_change) = (@change(u, shape), @change(v, shape))
  skew = u.dot(v_change) + v.dot(u_change) + u_change.dot(v_change)
  angle = 0.5 * (2.0 * skew).atan2(growth(u, u_change) - growth(v, v_change))
  (cos, sin) = (angle.cos(), angle.sin())
  [@spring(u * cos + v * sin, shape), @spring(v * cos - u * sin, shape)]
}

// Returns the strain in the direction that has lengthened most.
pub fn Membrane.strain(self, shape: Shape) -> F64 {
  @springs(shape)[0].extension / @square[0].length()
}

fn Spring.energy(self) -> F64 { 0.5 * @stiffness * @extension * @extension }

pub fn Membrane.energy(self, shape: Shape) -> F64 {
  [most, least] = @springs(shape)
  most.energy() + least.energy()
}

// The force for each meter of the span, which is also the stiffness against moving an end sideways.
fn Spring.sideways(self) -> F64 { @stiffness * @extension / @length }

// The directions turn as the points move, but that adds no force, since the stretch is at an
// extreme in each.
pub fn Membrane.add_forces(self, shape: Shape, edit forces: [Vector]) {
  for spring in @springs(shape) {
    pull = spring.span * spring.sideways()
    for k, point in @points { forces[point] -= pull * spring.levers[k] }
  }
}

// A spring resists being lengthened, and like a string, its tension also resists being turned.
fn Spring.block(self) -> Block {
  direction = @span / @length
  outer(direction, direction) * (@stiffness - @sideways()) + diagonal(@sideways())
}

// Returns the derivative of the skew, which is the dot product of the spans, by point k's position.
fn skew_gradient(most: Spring, least: Spring, k: Size) -> Vector {
  most.span * least.levers[k] + least.span * most.levers[k]
}

// Returns the second derivative of the energy by the skew.
fn skew_stiffness(most: Spring, least: Spring) -> F64 {
  gap = most.extension - least.extension

  // Where the two are so alike that rounding would swamp the quotient, its limit takes its place.
  rate = if gap.abs() > 1e-8 * most.extension.abs() {
    (most.sideways() - least.sideways()) / gap
  } else {
    (most.stiffness - most.sideways()) / most.length
  }

  rate / (most.length + least.length)
}

pub fn Membrane.add_stiffness(self, shape: Shape, edit matrix: Matrix) {
  [most, least] = @springs(shape)
  (most_block, least_block, skewing) = (most.block(), least.block(), skew_stiffness(most, least))
  for j in 0..3 {
    for k in 0..=j {
      block = most_block * (most.levers[j] * most.levers[k])
        + least_block * (least.levers[j] * least.levers[k])
        + outer(skew_gradient(most, least, j), skew_gradient(most, least, k)) * skewing
      matrix.add(@points[j], @points[k], block)
    }
  }
}
