// The cloth's way from the flat pattern to its places. hanging.stet proposes moves, and only this
// module can accept one, so no triangle is inverted however those are chosen.
import ./cloth { Cloth }
import ./geometry { Vector }
import ./inversion

pub type Route { pub readonly cloth: Cloth, pub readonly shape: List<Vector> }
  claim @shape.size == @cloth.is_pinned.size

  // The shape only changes by a step that inverts nothing.
  claim every method {
    identical(@cloth, old @cloth)
      and (identical(@shape, old @shape) or inversion.inverts_nothing(@cloth, old @shape, @shape))
  }

// A move would invert this triangle.
pub data Blocked { triangle: Size }

pub fn Blocked.message(self) -> Text {
  "found no way to bring the pins to their places without inverting triangle {@triangle + 1}"
}

pub fn Route.new(take cloth: Cloth) -> Route {
  // It starts from the pattern as it lies, so every other shape is reached by checked steps.
  claim every offset in result.shape { offset == Vector.zero() }
  claim identical(result.cloth, old cloth)

  Route { shape: cloth.flat_shape(), cloth }
}

// Moves every point in a straight line, whether or not it's pinned.
pub fn Route.move_to(edit self, take next: List<Vector>) {
  require next.size == @shape.size

  if inversion.find(@cloth, @shape, next) is some(triangle) { fail Blocked { triangle } }
  @shape = next
}
