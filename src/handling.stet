// Decides how a part of the cloth is taken to its places. There are two ways, `kept_flat` and
// `bent`, and hanging.stet and towing.stet just do as the one that's chosen says.
import ./cloth { Cloth }
import ./geometry { Block, Vector, diagonal, outer, vector }
import ./rigid { Motion }

pub data Handling {
  motion: Motion,             // carries it to its places as a board, before any pin is towed
  batches: List<List<Size>>,  // its pins, in the order that they're put up
  shake: F64,                 // the size of each tow's tremor, in meters
  lifted: List<Size>,         // the points whose weight is held up while it's towed
}

// `grain` is about the size of one of the part's triangles.
pub fn choose(cloth: Cloth, points: [Size], grain: F64, max_batches: Size) -> Handling {
  pins = points.filter(point => cloth.is_pinned[point])
  misfit = measure_misfit(cloth, pins)
  if fits_pattern(misfit, grain) { return kept_flat(cloth, points, pins, misfit) }
  bent(cloth, points, in_batches(cloth.mesh.points, pins, max_batches, grain), grain)
}

// Whether a part hardly has to be bent to reach its places. However fine the mesh, this allows an
// error of a millimeter in every coordinate.
fn fits_pattern(misfit: F64, grain: F64) -> Bool { misfit <= max(0.5 * grain, 0.002) }

// Cloth whose places fit its pattern stays flat all the way, since cloth that had fallen over or
// buckled would be dragged back in a snarl. So its pins go up all at once, nothing shakes it, and
// its weight is held up. Rounded coordinates have less say in its turn the better the places fit,
// and so does the tug, which mustn't overturn a narrow band of pins.
fn kept_flat(cloth: Cloth, points: [Size], pins: [Size], misfit: F64) -> Handling {
  batches: List<List<Size>> = [copy pins]
  motion = best_motion(cloth, points, batches, leverage: _ => misfit)
  Handling { motion, batches, shake: 0.0, lifted: copy points }
}

// Any other cloth sags under its weight as it goes. Without a tremor, a flat sheet would have no
// reason to buckle.
fn bent(cloth: Cloth, points: [Size], take batches: List<List<Size>>, grain: F64) -> Handling {
  motion = best_motion(cloth, points, batches, leverage: arm => arm.length())
  Handling { motion, batches, shake: 0.01 * grain, lifted: [] }
}

fn middle(positions: [Vector], points: [Size]) -> Vector {
  first = positions[points[0]]
  var sum = Vector.zero()
  for point in points { sum += positions[point] - first }
  first + sum / F64(points.size)
}

// Works outward from the middle, as one would by hand. If all the pins of a skirt went straight to
// their places at once, its ends would double back and not wrap around. Batches that were narrower
// than a grain would only take longer.
fn in_batches(flat: [Vector], pins: [Size], max_batches: Size, grain: F64) -> List<List<Size>> {
  center = middle(flat, pins)
  outward = pins.map(pin => ((flat[pin] - center).length(), pin)).sorted_by(pair => pair.0)
  width = max((outward[outward.size - 1].0 - outward[2].0) / F64(max_batches), grain)
  var batches = List<List<Size>>(), batch = List<Size>()

  // It takes three pins to say which way the part faces.
  var reach = outward[2].0 + width
  for (distance, pin) in outward {
    if distance > reach {
      batches.push(replace(edit batch, []))
      reach = distance + width
    }

    batch.push(pin)
  }

  batches + [batch]
}

// The middle of some pins in the pattern, and at their places. The part turns about that.
data Anchor { pivot: Vector, goal: Vector }

fn Anchor.new(cloth: Cloth, pins: [Size]) -> Anchor {
  Anchor { pivot: middle(cloth.mesh.points, pins), goal: middle(cloth.places, pins) }
}

// Returns a pin's say in which way the part turns.
fn Anchor.say(self, cloth: Cloth, pin: Size) -> Block {
  outer(cloth.places[pin] - @goal, cloth.mesh.points[pin] - @pivot)
}

// Returns the motion that brings pins closest to their places, given the sum of their says.
fn Anchor.motion(self, says: Block) -> Motion {
  Motion { pivot: @pivot, turn: rigid.best_turn(says), shift: @goal - @pivot }
}

// Returns how near to their places pins can be brought without bending, as a root mean square.
fn measure_misfit(cloth: Cloth, pins: [Size]) -> F64 {
  anchor = Anchor(cloth, pins)
  var says = diagonal(0.0)
  for pin in pins { says += anchor.say(cloth, pin) }
  motion = anchor.motion(says)
  gaps = pins.map(pin => cloth.travel(pin) - motion.offset(cloth.mesh.points[pin], 1.0))
  (gaps.sum(gap => gap.length_squared()) / F64(pins.size)).sqrt()
}

// Returns the motion that brings the first batch of pins closest to their places. Later batches
// only count for enough to settle what that leaves open.
//
// Pins along a straight edge leave the part free to turn, so a slight tug makes it hang down. It's
// enough to outweigh coordinates that were rounded to six decimals. `leverage` scales it at each
// pin, given where that pin's place is from the middle of the first batch.
fn best_motion(
  cloth: Cloth,
  points: [Size],
  batches: [List<Size>],
  leverage: fn(Vector) -> F64,
) -> Motion {
  anchor = Anchor(cloth, batches[0])
  tug = outer(vector(0.0, 0.0, -1e-5), middle(cloth.mesh.points, points) - anchor.pivot)
  var says = diagonal(0.0)
  for order, batch in batches {
    for pin in batch {
      say = anchor.say(cloth, pin) + tug * leverage(cloth.places[pin] - anchor.goal)
      says += say * 0.01.powi(order)
    }
  }

  anchor.motion(says)
}
