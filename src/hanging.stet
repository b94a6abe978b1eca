// Takes the cloth from the flat pattern to a shape that has every pin at its place.
import random
import ./cloth { Cloth }
import ./descent { Descent }
import ./geometry { Vector, negligible, vector }
import ./overflow { OutOfRange }
import ./parts { Part }
import ./route { Blocked, Route }
import ./towing { StandIn, Tow }

// `grip` is the stiffness of the tows, as a multiple of the stand-in's. Ordinary cloth goes gently,
// in batches so small that each bends its edge only a little, even along a curtain's waves. But
// that can snarl cloth that's forced far out of shape, whose pins do better to go all together, in
// straight lines.
table Plan | max_batches: Size | grip: F64 {
  gently   | 64                | 1.0
  directly | 1                 | 1000.0
}

// Carries each part to its places without bending it. No step turns it by more than 45°.
fn carry(edit route: Route, moving: [Part]) {
  for fraction in [0.25, 0.5, 0.75, 1.0] {
    var next = route.cloth.flat_shape()
    for part in moving {
      for point in part.points {
        next[point] = part.handling.motion.offset(route.cloth.mesh.points[point], fraction)
      }
    }

    route.move_to(next)
  }
}

// A pin that's about to be towed. `gap` leads from there to its place, `grain` is its part's, and
// `shake` is the size of its tow's tremor.
data Errand { pin: Size, gap: Vector, grain: F64, shake: F64 }

fn errands_in(route: Route, moving: [Part], batch: Size) -> List<Errand> {
  moving.filter(part => batch < part.handling.batches.size).flat_map(part => {
    shake = part.handling.shake
    part.handling.batches[batch].map(pin => {
      Errand { pin, gap: route.cloth.travel(pin) - route.shape[pin], grain: part.grain, shake }
    })
  })
}

// A batch is towed a grain at a time, unless that would take more legs than this.
const max_legs = 16

// Tows the pins to their places a batch at a time, until they're all but there.
fn draw_in(edit route: Route, moving: [Part], grip: F64) {
  var stand_in = StandIn(route.cloth, moving), tows = List<Tow>(), rng = random.new(1)
  batch_count = moving.map(part => part.handling.batches.size).max() else panic("some part moves")
  for batch in 0..batch_count {
    errands = errands_in(route, moving, batch)
    widest =
      errands.map(errand => errand.gap.length() / errand.grain).max() else panic("a batch has pins")
    legs = widest.ceil().to_int_clamped(1, max_legs)
    earlier = tows.size
    for left in reverse 0..legs {
      tows.truncate(earlier)
      for Errand { pin, gap, shake, .. } in errands {
        // The seed is fixed, so that the same input always gives the same drape.
        tremor = vector(rng.normal(), rng.normal(), rng.normal()) * shake
        goal = route.cloth.travel(pin) - gap * (F64(left) / F64(legs)) + tremor
        tows.push(Tow { pin, goal, stiffness: grip })
      }

      stand_in.follow(edit route, tows)
    }
  }

  for edit tow in tows { tow.goal = route.cloth.travel(tow.pin) }
  for tightening in [10.0, 10.0, 100.0] {
    for edit tow in tows { tow.stiffness *= tightening }
    stand_in.follow(edit route, tows)
  }
}

// Moves just the pins, straight to their places.
fn fasten(edit route: Route) {
  next = List.filled_by(route.shape.size, point => {
    if route.cloth.is_pinned[point] { route.cloth.travel(point) } else { route.shape[point] }
  })

  route.move_to(next)

  // Places that shut a hinge exactly may seem to leave it ajar, once their travel has been rounded.
  // A hinge that's open by a small angle has a fold of 4 over that angle.
  for hinge in route.cloth.hinges {
    if hinge.fold(route.shape).abs() >= 4.0 / negligible {
      fail Blocked { triangle: hinge.triangle() }
    }
  }
}

fn find_route(take cloth: Cloth, plan: Plan) -> Route {
  claim if succeeds { identical(result.cloth, old cloth) }

  moving = parts.to_move(cloth, plan.max_batches)
  var route = Route(cloth)
  carry(edit route, moving)
  draw_in(edit route, moving, plan.grip)
  fasten(edit route)
  route
}

// Returns a run that's at its step 0. Like the solver, this may use nothing but the cloth.
pub fn hang(take cloth: Cloth) -> Descent uses nothing {
  claim if succeeds {
    identical(result.cloth, old cloth) and result.history.size == 1
  }

  if cloth.is_at_places(cloth.flat_shape()) { return Descent(Route(cloth)) }

  // If both plans fail, the triangle that stopped the gentle one is likelier to be at fault.
  route = find_route(cloth, :gently) catch Blocked(blocked) {
    find_route(cloth, :directly) catch Blocked(_) { fail blocked }
  }

  start = Descent(route)
  if not start.energy().is_finite() { fail OutOfRange {} }
  start
}
