// Bends cloth by towing its pins on springs, and letting the rest of it follow.
//
// Real cloth gives way when it's pushed, so it would just shrink or crumple as its pins came
// together. What's towed is a stand-in of the same pattern, like a sheet of rubber, which buckles
// into smooth folds. Its energy only guides the way, and is never reported.
import math
import ./cholesky
import ./cloth { Cloth, Fabric }
import ./damping { Damping }
import ./dissection { Front }
import ./geometry { Shape, Vector, diagonal }
import ./parts { Part }
import ./route { Route }
import ./sparse { Matrix }

// A spring of no length, which pulls a pin toward an offset from the pattern.
pub data Tow { pin: Size, goal: Vector, stiffness: F64 }

fn Tow.energy(self, shape: Shape) -> F64 {
  0.5 * @stiffness * (@goal - shape[@pin]).length_squared()
}

fn Tow.apply(self, shape: Shape, edit forces: [Vector], edit matrix: Matrix) {
  forces[@pin] += (@goal - shape[@pin]) * @stiffness
  matrix.add(@pin, @pin, diagonal(@stiffness))
}

// A steady upward force that holds up a point's weight. The point can't just be weightless, since
// it's damped in proportion to its weight.
data Lift { point: Size, force: F64 }

fn Lift.energy(self, shape: Shape) -> F64 { -@force * shape[@point].z }

fn Lift.apply(self, edit forces: [Vector]) { forces[@point].z += @force }

pub type StandIn {
  sheet: Cloth,
  parts: [Part],
  lifts: List<Lift>,
  fronts: List<Front>,
  damping: Damping,  // in units of each part's size
}

// It's about a grain thick, and its own weight would stretch it by 1%. So it does the same at any
// scale, and is just heavy enough to sag the right way.
fn rubber(part: Part) -> Fabric {
  Fabric { density: 0.01 / part.size, stretch: 1.0, bending: 0.1 * part.grain * part.grain }
}

pub fn StandIn.new(cloth: Cloth, parts: [Part]) -> StandIn {
  from parts

  // Any other triangles stay where they are, so their fabric makes no difference.
  var fabrics = List.filled(cloth.mesh.triangles.size, rubber(parts[0]))
  for part in parts {
    for triangle in part.triangles { fabrics[triangle] = rubber(part) }
  }

  sheet = cloth.remade(fabrics)
  points = parts.flat_map(part => part.points)
  fronts = dissection.plan(sheet.stiffness(sheet.flat_shape()), sheet.mesh.points, points)
  lifted = parts.flat_map(part => part.handling.lifted)
  lifts = lifted.map(point => Lift { point, force: sheet.weights[point] })
  StandIn { sheet, parts, lifts, fronts, damping: Damping(size: 1.0, least: 0.1) }
}

fn StandIn.energy(self, shape: Shape, tows: [Tow]) -> F64 {
  @sheet.energy(shape).total
    + math.sum_of(@lifts, lift => lift.energy(shape))
    + math.sum_of(tows, tow => tow.energy(shape))
}

// Returns none if there's too little damping to keep the sheet from buckling.
fn StandIn.newton_step(self, shape: Shape, tows: [Tow]) -> List<Vector>? {
  var matrix = @sheet.stiffness(shape), forces = @sheet.forces(shape)
  for part in @parts {
    for point in part.points {
      matrix.add(point, point, diagonal(@damping.strength * @sheet.weights[point] / part.size))
    }
  }

  for lift in @lifts { lift.apply(edit forces) }
  for tow in tows { tow.apply(shape, edit forces, edit matrix) }
  cholesky.factor(matrix, @fronts)?.solve(forces)
}

// Halves a step until it lowers the energy and inverts nothing. Returns the fraction that it took.
fn StandIn.step_along(self, edit route: Route, step: [Vector], tows: [Tow]) -> F64? {
  energy = @energy(route.shape, tows)
  damping.halve_until(fraction => {
    next = List.filled_by(step.size, point => route.shape[point] + step[point] * fraction)
    if not @energy(next, tows) <= energy { return false }
    route.move_to(next) catch _ { return false }
    true
  })
}

// The sheet needn't be at rest, since the solver settles the real cloth afterward.
const max_rounds = 20

// Lets the sheet follow the tows until it has nearly caught up.
pub fn StandIn.follow(edit self, edit route: Route, tows: [Tow]) {
  for _ in 0..max_rounds {
    step = @newton_step(route.shape, tows) else {
      @damping.note_buckling()
      continue
    }

    is_small = @parts.all(part => part.points.all(at => step[at].length() < 0.3 * part.grain))
    @damping.note_step(@step_along(edit route, step, tows))
    if is_small and @damping.strength < damping.first_strength { return }
  }
}
