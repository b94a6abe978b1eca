// Lets down cloth that stands above its pins, before the solver settles it.
//
// Tall, limp cloth would buckle in many places at once and fall in a heap, whose tucks can't slide
// out through a mesh. So it follows a guide that's starched until it can stand, and then softened
// by stages. At first that's only limp enough to bow over in one arch, which then tightens.
import ./balance
import ./cloth { Cloth }
import ./descent { Descent }
import ./dissection { Front }
import ./geometry { Shape, Vector }
import ./search { Search }

// Cloth that stands under five bending lengths high has no room for a tuck. The folds of gathered
// cloth often rise nearly that far above its pins, and a guide would only slow it down.
const least_starch = 125.0

// Each guide is this many times as stiff to bend as the next. The last is over this many times as
// stiff as the real cloth.
const softening = 4.0

// A guide only shows the way, so it needn't come quite to rest.
const guide_tolerance = 0.1

// Returns each point's height above the pin that's the fewest edges away.
fn heights_above_pins(cloth: Cloth, shape: Shape) -> List<F64> {
  var neighbors = List.filled(shape.size, List<Size>())
  for side in cloth.mesh.sides() {
    neighbors[side.from].push(side.to)
    neighbors[side.to].push(side.from)
  }

  var heights = List.filled(shape.size, 0.0), is_reached = copy cloth.is_pinned
  var waiting = Deque<(Size, F64)>()
  for point, is_pinned in cloth.is_pinned {
    if is_pinned { waiting.push_back((point, cloth.places[point].z)) }
  }

  while waiting.pop_front() is some((point, base)) {
    for next in neighbors[point] {
      if is_reached[next] { continue }
      is_reached[next] = true
      heights[next] = cloth.mesh.points[next].z + shape[next].z - base
      waiting.push_back((next, base))
    }
  }

  heights
}

// Returns how many times as stiff to bend the cloth would have to be to stand as it is, with plenty
// to spare. That makes its bending length its height, and a strip topples at twice that.
fn starch_needed(cloth: Cloth, shape: Shape) -> F64 {
  heights = heights_above_pins(cloth, shape)
  var most = 0.0
  for triangle, corners in cloth.mesh.triangles {
    length = cloth.fabrics[triangle].bending_length()
    for point in corners { most = max(most, (heights[point] / length).powi(3)) }
  }

  most
}

fn step_between(from: Shape, to: Shape) -> List<Vector> {
  List.filled_by(from.size, point => to[point] - from[point])
}

// Lets a guide settle, and moves the real cloth to each of its shapes that would be a step down.
fn follow(take guide: Descent, edit descent: Descent, edit search: Search, max_steps: Size) {
  search.restart()
  loop {
    ending = search.take_round(
      edit guide,
      has_steps_left: descent.steps() < max_steps,
      balances: (starched, forces) => balance.is_balanced(starched, forces, guide_tolerance),
      is_progress: shape => descent.try_step(step_between(descent.shape, shape)) is :accepted,
    )

    if ending is not none { return }
  }
}

pub fn let_down(edit descent: Descent, fronts: [Front], max_steps: Size) {
  var search = Search(descent.cloth, fronts), starch = starch_needed(descent.cloth, descent.shape)
  if starch < least_starch { return }
  while starch > softening and descent.steps() < max_steps {
    // Figures at the very end of a float's range have to do without.
    guide = descent.starched(starch) catch _ { return }
    follow(guide, edit descent, edit search, max_steps)
    starch /= softening
  }
}
