// The parts of the cloth that have to be taken to their places. Pieces that share a point can't go
// separate ways, so they're in one part.
import graph
import ./cloth { Cloth }
import ./geometry { Vector, diagonal, outer, vector }
import ./rigid { Motion }

pub data Part {
  points: List<Size>,
  triangles: List<Size>,
  batches: List<List<Size>>,  // its pins, in the order that they're put up
  size: F64,                  // in meters
  grain: F64,                 // about the size of a triangle, in meters
  is_flat: Bool,              // whether its places fit its pattern, so that it needn't be bent
}

// A finer mesh is given the grain of one with this many triangles, so that it goes the same way.
const most_grains = 500

// Places fit the pattern if their misfit is at most this many meters. It's enough for an error of a
// millimeter in every coordinate.
const leeway = 0.002

fn middle(positions: [Vector], points: [Size]) -> Vector {
  first = positions[points[0]]
  var sum = Vector.zero()
  for point in points { sum += positions[point] - first }
  first + sum / F64(points.size)
}

// Works outward from the middle, as one would by hand. If all the pins of a skirt went straight to
// their places at once, its ends would double back and not wrap around. Batches that were narrower
// than a grain would only take longer.
fn in_batches(flat: [Vector], pins: [Size], max_batches: Size, grain: F64) -> List<List<Size>> {
  center = middle(flat, pins)
  outward = pins.map(pin => ((flat[pin] - center).length(), pin)).sorted_by(pair => pair.0)
  width = max((outward[outward.size - 1].0 - outward[2].0) / F64(max_batches), grain)
  var batches = List<List<Size>>(), batch = List<Size>()

  // It takes three pins to say which way the part faces.
  var reach = outward[2].0 + width
  for (distance, pin) in outward {
    if distance > reach {
      batches.push(replace(edit batch, []))
      reach = distance + width
    }

    batch.push(pin)
  }

  batches + [batch]
}

fn Part.new(
  cloth: Cloth,
  take points: List<Size>,
  take triangles: List<Size>,
  max_batches: Size,
) -> Part {
  area = triangles.sum(triangle => cloth.facets[triangle].flat_area)
  grain = (area / F64(min(triangles.size, most_grains))).sqrt()
  pins = points.filter(point => cloth.is_pinned[point])
  size = cloth.mesh.extent(points)

  // If its pins went up a few at a time, cloth that had fallen over would have to be dragged back.
  flat = Part { batches: [pins], size, grain, is_flat: true, points, triangles }
  if flat.misfit(cloth) <= leeway { return flat }
  Part { ..flat, batches: in_batches(cloth.mesh.points, pins, max_batches, grain), is_flat: false }
}

// Returns how far the best motion leaves the first batch from its places, as a root mean square.
fn Part.misfit(self, cloth: Cloth) -> F64 {
  motion = @best_motion(cloth)
  gaps = @batches[0].map(pin => cloth.travel(pin) - motion.offset(cloth.mesh.points[pin], 1.0))
  (gaps.sum(gap => gap.length_squared()) / F64(gaps.size)).sqrt()
}

// Leaves out any part whose pins already lie at their places.
pub fn to_move(cloth: Cloth, max_batches: Size) -> List<Part> {
  edges = cloth.mesh.sides().map(side => (Int(side.from), Int(side.to)))
  links = graph.Graph.from_edges(cloth.mesh.points.size, edges) else panic("corners are points")
  var by_first_corner = List.filled(cloth.mesh.points.size, List<Size>()), parts = List<Part>()
  for triangle, corners in cloth.mesh.triangles { by_first_corner[corners[0]].push(triangle) }
  for members in links.connected_components().to_lists() {
    points = members.map(point => Size(point))
    if points.any(point => cloth.is_pinned[point] and cloth.travel(point) != Vector.zero()) {
      parts.push(Part(cloth, points, points.flat_map(point => by_first_corner[point]), max_batches))
    }
  }

  parts
}

// Returns the motion that brings the first batch of pins closest to their places. Later batches
// only count for enough to settle what that leaves open.
pub fn Part.best_motion(self, cloth: Cloth) -> Motion {
  flat = cloth.mesh.points
  (pivot, goal) = (middle(flat, @batches[0]), middle(cloth.places, @batches[0]))

  // Pins along a straight edge leave the part free to turn, so a slight tug makes it hang down.
  // It's enough to outweigh coordinates that were rounded to six decimals, and no more, so it's
  // slighter still if the places can't be far from where those would put them.
  tug = outer(vector(0.0, 0.0, -1e-5), middle(flat, @points) - pivot)
  var pairs = diagonal(0.0)
  for order, batch in @batches {
    for pin in batch {
      arm = cloth.places[pin] - goal
      reach = if @is_flat { min(arm.length(), leeway) } else { arm.length() }
      pairs += (outer(arm, flat[pin] - pivot) + tug * reach) * 0.01.powi(order)
    }
  }

  Motion { pivot, turn: rigid.best_turn(pairs), shift: goal - pivot }
}
