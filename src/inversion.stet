// Decides whether a step would collapse a triangle or turn one inside out. A triangle is compared
// with itself just before the step, and not with the flat pattern, so cloth may curl right over.
import ./closing
import ./cloth { Cloth }
import ./folding { Hinge }
import ./geometry { Shape }
import ./sweep { Sides, Sweep }

// A triangle has collapsed once it's down to this fraction of its flat area.
const collapsed_fraction = 1e-3

fn sides(cloth: Cloth, shape: Shape, triangle: Size) -> Sides {
  [a, b, c] = cloth.mesh.triangles[triangle]
  points = cloth.mesh.points
  Sides {
    first: points[b] - points[a] + (shape[b] - shape[a]),
    second: points[c] - points[a] + (shape[c] - shape[a]),
  }
}

fn sweep_of(cloth: Cloth, before: Shape, after: Shape, triangle: Size) -> Sweep {
  Sweep { before: sides(cloth, before, triangle), after: sides(cloth, after, triangle) }
}

fn collapsed_area(cloth: Cloth, triangle: Size) -> F64 {
  collapsed_fraction * cloth.mesh.area_vector(triangle).length()
}

pub spec fn stays_whole(cloth: Cloth, before: Shape, after: Shape, triangle: Size) -> Bool {
  flat_area = cloth.mesh.area_vector(triangle).length()
  sweep_of(cloth, before, after, triangle).stays_above(1e-3 * flat_area)
}

pub fn keeps_area(cloth: Cloth, before: Shape, after: Shape, triangle: Size) -> Bool {
  claim if result { stays_whole(cloth, before, after, triangle) }

  sweep_of(cloth, before, after, triangle).keeps_area(collapsed_area(cloth, triangle))
}

// A hinge may neither close on the way, nor swing by half a turn at once. For folds of
// 2 tan(angle / 2), half a turn is where their product is -4.
pub fn folds_gradually(hinge: Hinge, before: Shape, after: Shape) -> Bool {
  hinge.fold(before) * hinge.fold(after) > -4.0
    and closing.stays_open(hinge.arms(before), hinge.arms(after))
}

pub spec fn inverts_nothing(cloth: Cloth, before: Shape, after: Shape) -> Bool {
  (every triangle in 0..cloth.mesh.triangles.size { stays_whole(cloth, before, after, triangle) })
    and every hinge in cloth.hinges { folds_gradually(hinge, before, after) }
}

// Returns a triangle that the step would invert. Each test is one that a NaN fails.
pub fn find(cloth: Cloth, before: Shape, after: Shape) -> Size? {
  claim if result is none { inverts_nothing(cloth, before, after) }

  for triangle in 0..cloth.mesh.triangles.size {
    if not keeps_area(cloth, before, after, triangle) { return triangle }
  }

  for hinge in cloth.hinges {
    if not folds_gradually(hinge, before, after) { return hinge.triangle() }
  }

  none
}
