// Lowers the cloth's energy until its forces balance, by Newton's method.
import math
import ./cloth { Cloth }
import ./damping { Damping }
import ./descent { Descent }
import ./dissection { Front }
import ./geometry { Shape, Vector }
import ./stability { Stability }
import ./standing

// `tolerance` is the net force that may be left on a free point, as a fraction of its weight.
pub data Limits { tolerance: F64, max_steps: Size }

// `blocked_by` is a triangle that the last steps to be tried would have inverted.
pub type Ending = settled | stalled(blocked_by: Size?) | out_of_steps

// A finished run.
pub type Drape {
  pub readonly descent: Descent,
  pub readonly tolerance: F64,
  pub readonly ending: Ending,
}
  // A run is only called settled if the forces on every free point balance.
  claim if @ending is :settled {
    @descent.cloth.is_balanced(@descent.cloth.forces(@descent.shape), @tolerance)
  }

  // Whatever the tolerance, the pulls on its pins then add up to its weight, to 1 part in 10,000.
  claim if @ending is :settled { pull_error(@descent) <= 1e-4 }

// How far the sum of the pulls is from the cloth's weight, straight down, as a fraction of it.
spec fn pull_error(descent: Descent) -> F64 {
  forces = descent.cloth.forces(descent.shape)
  pull = cloth.pull_on_first(descent.cloth.is_pinned, forces, forces.size)
  (pull / descent.cloth.weights.sum() - geometry.vector(0.0, 0.0, -1.0)).length()
}

// A run has stalled once this many rounds in a row have failed to lower the energy.
const patience = 60

// Newton's method creeps toward an unstable balance, so it's worth looking for one this often.
const rounds_between_topples = 100

// What the search carries from one round to the next. `size` is the cloth's, in meters.
type Search { size: F64, damping: Damping, blocked_by: Size? = none }

// A hundredth of what gravity gives a pendulum of the cloth's size, which is too little to matter.
const least_damping = 0.01

fn Search.new(cloth: Cloth) -> Search {
  size = cloth.mesh.extent(List.filled_by(cloth.mesh.points.size, point => Size(point)))
  Search { size, damping: Damping(size, least_damping) }
}

// Returns whether this fraction of a step was accepted.
fn Search.try_step(edit self, edit descent: Descent, step: [Vector], fraction: F64) -> Bool {
  verdict = descent.try_step(step.map(motion => motion * fraction))
  if verdict is :inverts(triangle) { @blocked_by = triangle }
  verdict is :accepted
}

// Takes at most one step, and adjusts the damping by how that went.
fn Search.take_newton_step(edit self, edit descent: Descent, fronts: [Front], forces: [Vector]) {
  factor = stability.factor_damped(descent, fronts, @damping.strength) else {
    @damping.note_buckling()
    return
  }

  step = factor.solve(forces)
  taken = damping.halve_until(fraction => @try_step(edit descent, step, fraction))
  @damping.note_step(taken)
}

// Tips the cloth along a motion that it doesn't resist, in whichever direction the forces favor.
fn Search.topple(edit self, edit descent: Descent, motion: [Vector], forces: [Vector]) {
  push = math.sum_of_pairs(motion, forces, (part, force) => part.dot(force))
  reach = (0.01 * @size).copysign(push)
  step = motion.map(part => part * reach)
  _ = damping.halve_until(fraction => @try_step(edit descent, step, fraction), max_halvings: 30)
}

// Tests for toppling if the cloth is balanced, and otherwise only now and then.
fn Search.footing(
  self,
  descent: Descent,
  fronts: [Front],
  is_balanced: Bool,
  round: Size,
) -> Stability {
  if not is_balanced and round % rounds_between_topples != 0 { return :unknown }
  stability.assess(descent, fronts, @damping.least)
}

// Takes at most one step, and returns whether it lowered the energy.
fn Search.go_down(
  edit self,
  edit descent: Descent,
  fronts: [Front],
  forces: [Vector],
  footing: Stability,
) -> Bool {
  energy_before = descent.energy()
  @blocked_by = none
  if footing is :topples(motion) {
    @topple(edit descent, motion, forces)
  } else {
    @take_newton_step(edit descent, fronts, forces)
  }

  descent.energy() < energy_before
}

// A guide only shows the way, so it needn't come quite to rest.
const guide_tolerance = 0.1

fn step_between(from: Shape, to: Shape) -> List<Vector> {
  List.filled_by(from.size, point => to[point] - from[point])
}

// Lets a guide settle, and moves the real cloth to each of its shapes that would be a step down.
fn Search.follow(
  edit self,
  take guide: Descent,
  edit descent: Descent,
  fronts: [Front],
  max_steps: Size,
) {
  var rounds = 0, idle_rounds = 0
  while idle_rounds < patience and descent.steps() < max_steps {
    rounds += 1
    forces = guide.cloth.forces(guide.shape)
    is_balanced = guide.cloth.is_balanced(forces, guide_tolerance)
    footing = @footing(guide, fronts, is_balanced, rounds)
    if is_balanced and footing is :stable { return }

    has_followed = @go_down(edit guide, fronts, forces, footing)
      and descent.try_step(step_between(descent.shape, guide.shape)) is :accepted
    idle_rounds = if has_followed { 0 } else { idle_rounds + 1 }
  }
}

// Cloth that stands under five bending lengths high has no room for a tuck. The folds of gathered
// cloth often rise nearly that far above its pins, and a guide would only slow it down.
const least_starch = 125.0

// Tall, limp cloth would buckle in many places at once and fall in a heap, whose tucks can't slide
// out through a mesh. So it follows a guide that's starched until it can stand, and then softened
// by stages. At first that's only limp enough to bow over in one arch, which then tightens.
fn ease_down(edit descent: Descent, fronts: [Front], max_steps: Size) {
  var search = Search(descent.cloth), starch = standing.starch_needed(descent.cloth, descent.shape)
  if starch < least_starch { return }
  while starch > 4.0 {
    // Figures at the very end of a float's range have to do without.
    guide = descent.starched(starch) catch _ { return }
    search.follow(guide, edit descent, fronts, max_steps)
    starch /= 4.0
  }
}

// The same input always gives the same drape, so this may not read the clock, a fresh random number
// or the count of cores.
pub fn solve(take start: Descent, limits: Limits) -> Drape uses nothing {
  claim identical(result.descent.cloth, (old start).cloth)
    and identical(result.tolerance, limits.tolerance)

  // A shape that's balanced is only called settled once it has passed the test for toppling.
  claim if result.ending is :settled {
    any stability.assess(tested, _, _) returned :stable { identical(tested, result.descent) }
  }

  cloth = start.cloth
  fronts = dissection.plan(cloth.stiffness(start.shape), cloth.mesh.points, cloth.free_points())
  var search = Search(cloth), descent = start, rounds = 0, idle_rounds = 0
  ease_down(edit descent, fronts, limits.max_steps)
  tolerance = limits.tolerance
  loop {
    rounds += 1
    forces = descent.cloth.forces(descent.shape)
    is_balanced =
      descent.cloth.is_balanced(forces, tolerance) and descent.cloth.pins_carry_weight(forces)
    footing = search.footing(descent, fronts, is_balanced, rounds)
    if is_balanced and footing is :stable { return Drape { descent, tolerance, ending: :settled } }
    if idle_rounds >= patience {
      return Drape { descent, tolerance, ending: :stalled(search.blocked_by) }
    }

    if descent.steps() >= limits.max_steps {
      return Drape { descent, tolerance, ending: :out_of_steps }
    }

    has_fallen = search.go_down(edit descent, fronts, forces, footing)
    idle_rounds = if has_fallen { 0 } else { idle_rounds + 1 }
  }
}
