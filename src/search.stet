// Looks for a shape of lower energy, a round at a time, by Newton's method or by tipping over cloth
// that would topple. The solver runs it on the real cloth, and standing.stet on its guides.
import math
import ./cloth { Cloth }
import ./damping { Damping }
import ./descent { Descent }
import ./dissection { Front }
import ./geometry { Shape, Vector }
import ./stability { Stability }

// `blocked_by` is a triangle that the last steps to be tried would have inverted.
pub type Ending = settled | stalled(blocked_by: Size?) | out_of_steps

// A search has stalled once this many rounds in a row have made no progress.
const patience = 60

// Newton's method creeps toward an unstable balance, so it's worth looking for one this often.
const rounds_between_topples = 100

// A hundredth of what gravity gives a pendulum of the cloth's size, which is too little to matter.
const least_damping = 0.01

pub type Search {
  fronts: [Front],
  size: F64,  // the cloth's, in meters
  damping: Damping,
  blocked_by: Size? = none,
  rounds: Size = 0,
  idle_rounds: Size = 0,
}

pub fn Search.new(cloth: Cloth, fronts: [Front]) -> Search {
  from fronts

  size = cloth.mesh.extent(List.filled_by(cloth.mesh.points.size, point => Size(point)))
  Search { fronts, size, damping: Damping(size, least_damping) }
}

// Gets ready for another cloth of the same pattern, and keeps the damping that suited the last.
pub fn Search.restart(edit self) { (@rounds, @idle_rounds) = (0, 0) }

// Returns whether this fraction of a step was accepted.
fn Search.try_step(edit self, edit descent: Descent, step: [Vector], fraction: F64) -> Bool {
  verdict = descent.try_step(step.map(motion => motion * fraction))
  if verdict is :inverts(triangle) { @blocked_by = triangle }
  verdict is :accepted
}

// Takes at most one step, and adjusts the damping by how that went.
fn Search.take_newton_step(edit self, edit descent: Descent, forces: [Vector]) {
  factor = stability.factor_damped(descent, @fronts, @damping.strength) else {
    @damping.note_buckling()
    return
  }

  step = factor.solve(forces)
  taken = damping.halve_until(fraction => @try_step(edit descent, step, fraction))
  @damping.note_step(taken)
}

// Tips the cloth along a motion that it doesn't resist, in whichever direction the forces favor.
fn Search.topple(edit self, edit descent: Descent, motion: [Vector], forces: [Vector]) {
  push = math.sum_of_pairs(motion, forces, (part, force) => part.dot(force))
  reach = (0.01 * @size).copysign(push)
  step = motion.map(part => part * reach)
  _ = damping.halve_until(fraction => @try_step(edit descent, step, fraction), max_halvings: 30)
}

// Tests for toppling if the cloth is balanced, and otherwise only now and then.
fn Search.footing(self, descent: Descent, is_balanced: Bool) -> Stability {
  if not is_balanced and @rounds % rounds_between_topples != 0 { return :unknown }
  stability.assess(descent, @fronts, @damping.least)
}

// Takes at most one step, and returns whether it lowered the energy.
fn Search.go_down(edit self, edit descent: Descent, forces: [Vector], footing: Stability) -> Bool {
  energy_before = descent.energy()
  @blocked_by = none
  if footing is :topples(motion) {
    @topple(edit descent, motion, forces)
  } else {
    @take_newton_step(edit descent, forces)
  }

  descent.energy() < energy_before
}

// Returns how the search has ended, or else tries one step and returns none. `balances` judges the
// forces on the cloth, and `is_progress` is given each shape whose energy is lower than the last.
pub fn Search.take_round(
  edit self,
  edit descent: Descent,
  has_steps_left: Bool,
  balances: fn(Cloth, [Vector]) -> Bool,
  is_progress: fn(Shape) -> Bool,
) -> Ending? {
  claim identical(descent.cloth, (old descent).cloth)
  claim if result is some(:settled) { balances(descent.cloth, descent.cloth.forces(descent.shape)) }

  @rounds += 1
  forces = descent.cloth.forces(descent.shape)
  is_balanced = balances(descent.cloth, forces)
  footing = @footing(descent, is_balanced)
  if is_balanced and footing is :stable { return :settled }
  if @idle_rounds >= patience { return :stalled(@blocked_by) }
  if not has_steps_left { return :out_of_steps }

  has_progressed = @go_down(edit descent, forces, footing) and is_progress(descent.shape)
  @idle_rounds = if has_progressed { 0 } else { @idle_rounds + 1 }
  none
}
