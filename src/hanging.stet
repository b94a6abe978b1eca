// Takes the cloth from the flat pattern to a shape that has every pin at its place.
import ./cloth { Cloth, OutOfRange }
import ./descent { Descent }
import ./parts { Part }
import ./route { Route }

// Carries each part to its places without bending it. No step turns it by more than 45°.
fn carry(edit route: Route, moving: [Part]) {
  motions = moving.map(part => part.best_motion(route.cloth))
  for fraction in [0.25, 0.5, 0.75, 1.0] {
    var next = route.cloth.flat_shape()
    for at, part in moving {
      for point in part.points {
        next[point] = motions[at].offset(route.cloth.mesh.points[point], fraction)
      }
    }

    route.move_to(next)
  }
}

// Moves just the pins, straight to their places.
fn fasten(edit route: Route) {
  next = List.filled_by(route.shape.size, point => {
    if route.cloth.is_pinned[point] { route.cloth.travel(point) } else { route.shape[point] }
  })

  route.move_to(next)
}

// Returns a run that's at its step 0. Like the solver, this may use nothing but the cloth.
pub fn hang(take cloth: Cloth) -> Descent uses nothing {
  claim if succeeds {
    identical(result.cloth, old cloth) and result.history.size == 1
  }

  var route = Route(cloth)
  if not route.cloth.is_at_places(route.shape) {
    carry(edit route, parts.to_move(route.cloth))
    fasten(edit route)
  }

  start = Descent(route)
  if not start.energy().is_finite() { fail OutOfRange {} }
  start
}
