// Each edge is a spring, whose energy is stiffness * extension^2 / 2.
import ./geometry { Shape, Vector, diagonal, outer }
import ./sparse { Matrix }

// `flat` leads from one end to the other in the flat pattern. The stiffness is in N/m.
pub data Spring { from: Size, to: Size, flat: Vector, stiffness: F64 }

pub fn Spring.span(self, shape: Shape) -> Vector { @flat + (shape[@to] - shape[@from]) }

// Returns how much longer `span` gets when `change` is added, without subtracting two lengths that
// are nearly equal.
fn lengthening(span: Vector, change: Vector) -> F64 {
  (span * 2.0 + change).dot(change) / ((span + change).length() + span.length())
}

fn Spring.extension(self, shape: Shape) -> F64 { lengthening(@flat, shape[@to] - shape[@from]) }

pub fn Spring.energy(self, shape: Shape) -> F64 {
  extension = @extension(shape)
  0.5 * @stiffness * extension * extension
}

pub fn Spring.add_forces(self, shape: Shape, edit forces: [Vector]) {
  span = @span(shape)
  pull = span * (@stiffness * @extension(shape) / span.length())
  forces[@from] += pull
  forces[@to] -= pull
}

// A spring resists being lengthened, and like a string, its tension also resists being turned.
pub fn Spring.add_stiffness(self, shape: Shape, edit matrix: Matrix) {
  span = @span(shape)
  direction = span / span.length()
  sideways = @stiffness * @extension(shape) / span.length()
  block = outer(direction, direction) * (@stiffness - sideways) + diagonal(sideways)
  matrix.add(@from, @from, block)
  matrix.add(@to, @to, block)
  matrix.add(@from, @to, block * -1.0)
}
