// Each edge is a spring. Pulled longer, its energy is stiffness * extension^2 / 2.
//
// Pushed shorter, it gives way easily at first, as real cloth does by buckling between the points.
// If it resisted as hard as it resists a pull, the mesh could only fold along its own edges, and a
// tablecloth would stay up like crumpled foil.
import ./geometry { Shape, Vector, diagonal, outer }
import ./sparse { Matrix }

pub data Spring {
  from: Size,
  to: Size,
  flat: Vector,          // from one end to the other, in the flat pattern
  stiffness: F64,        // N/m
  slack_stiffness: F64,  // N/m, against the first bit of shortening
}

pub fn Spring.span(self, shape: Shape) -> Vector { @flat + (shape[@to] - shape[@from]) }

// Returns how much longer `span` gets when `change` is added, without subtracting two lengths that
// are nearly equal.
fn lengthening(span: Vector, change: Vector) -> F64 {
  (span * 2.0 + change).dot(change) / ((span + change).length() + span.length())
}

fn Spring.extension(self, shape: Shape) -> F64 { lengthening(@flat, shape[@to] - shape[@from]) }

// A spring's energy, and its first and second derivatives by the length.
data Response { energy: F64, tension: F64, slope: F64 }

fn Spring.response(self, shape: Shape) -> Response {
  extension = @extension(shape)

  // The cubic part of a push keeps a slack edge from shrinking away under a heavy load.
  (linear, cubic) = if extension >= 0.0 {
    (@stiffness, 0.0)
  } else {
    (@slack_stiffness, @stiffness * extension * extension / @flat.length_squared())
  }

  Response {
    energy: (0.5 * linear + 0.25 * cubic) * extension * extension,
    tension: (linear + cubic) * extension,
    slope: linear + 3.0 * cubic,
  }
}

pub fn Spring.energy(self, shape: Shape) -> F64 { @response(shape).energy }

pub fn Spring.add_forces(self, shape: Shape, edit forces: [Vector]) {
  span = @span(shape)
  pull = span * (@response(shape).tension / span.length())
  forces[@from] += pull
  forces[@to] -= pull
}

// A spring resists being lengthened, and like a string, its tension also resists being turned.
pub fn Spring.add_stiffness(self, shape: Shape, edit matrix: Matrix) {
  span = @span(shape)
  direction = span / span.length()
  response = @response(shape)
  sideways = response.tension / span.length()
  block = outer(direction, direction) * (response.slope - sideways) + diagonal(sideways)
  matrix.add(@from, @from, block)
  matrix.add(@to, @to, block)
  matrix.add(@from, @to, block * -1.0)
}
