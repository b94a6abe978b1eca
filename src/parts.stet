// The parts of the cloth that have to be taken to their places. Pieces that share a point can't go
// separate ways, so they're in one part.
import graph
import ./cloth { Cloth }
import ./geometry { Block, Vector, diagonal, outer, vector }
import ./rigid { Motion }

pub data Part {
  points: List<Size>,
  triangles: List<Size>,
  batches: List<List<Size>>,  // its pins, in the order that they're put up
  size: F64,                  // in meters
  grain: F64,                 // about the size of a triangle, in meters
  misfit: F64,                // how far its places are from fitting its pattern, in meters
}

// A finer mesh is given the grain of one with this many triangles, so that it goes the same way.
const most_grains = 500

fn middle(positions: [Vector], points: [Size]) -> Vector {
  first = positions[points[0]]
  var sum = Vector.zero()
  for point in points { sum += positions[point] - first }
  first + sum / F64(points.size)
}

// Works outward from the middle, as one would by hand. If all the pins of a skirt went straight to
// their places at once, its ends would double back and not wrap around. Batches that were narrower
// than a grain would only take longer.
fn in_batches(flat: [Vector], pins: [Size], max_batches: Size, grain: F64) -> List<List<Size>> {
  center = middle(flat, pins)
  outward = pins.map(pin => ((flat[pin] - center).length(), pin)).sorted_by(pair => pair.0)
  width = max((outward[outward.size - 1].0 - outward[2].0) / F64(max_batches), grain)
  var batches = List<List<Size>>(), batch = List<Size>()

  // It takes three pins to say which way the part faces.
  var reach = outward[2].0 + width
  for (distance, pin) in outward {
    if distance > reach {
      batches.push(replace(edit batch, []))
      reach = distance + width
    }

    batch.push(pin)
  }

  batches + [batch]
}

fn Part.new(
  cloth: Cloth,
  take points: List<Size>,
  take triangles: List<Size>,
  max_batches: Size,
) -> Part {
  area = triangles.sum(triangle => cloth.facets[triangle].flat_area)
  grain = (area / F64(min(triangles.size, most_grains))).sqrt()
  pins = points.filter(point => cloth.is_pinned[point])
  var part = Part {
    batches: [pins],
    size: cloth.mesh.extent(points),
    grain,
    misfit: misfit(cloth, pins),
    points,
    triangles,
  }

  // A flat part's pins go up all at once, or cloth that had fallen over would be dragged back.
  if not part.is_flat() {
    part.batches = in_batches(cloth.mesh.points, pins, max_batches, grain)
  }

  part
}

// Whether its places fit its pattern, so that it hardly has to be bent. However fine the mesh, this
// allows an error of a millimeter in every coordinate.
pub fn Part.is_flat(self) -> Bool { @misfit <= max(0.5 * @grain, 0.002) }

// Leaves out any part whose pins already lie at their places.
pub fn to_move(cloth: Cloth, max_batches: Size) -> List<Part> {
  edges = cloth.mesh.sides().map(side => (Int(side.from), Int(side.to)))
  links = graph.Graph.from_edges(cloth.mesh.points.size, edges) else panic("corners are points")
  var by_first_corner = List.filled(cloth.mesh.points.size, List<Size>()), parts = List<Part>()
  for triangle, corners in cloth.mesh.triangles { by_first_corner[corners[0]].push(triangle) }
  for members in links.connected_components().to_lists() {
    points = members.map(point => Size(point))
    if points.any(point => cloth.is_pinned[point] and cloth.travel(point) != Vector.zero()) {
      parts.push(Part(cloth, points, points.flat_map(point => by_first_corner[point]), max_batches))
    }
  }

  parts
}

// Returns the motion that brings the first batch of pins closest to their places. Later batches
// only count for enough to settle what that leaves open. `bias` adds to each pin's say in the turn,
// given where its place is from the middle of the first batch.
fn closest_motion(cloth: Cloth, batches: [List<Size>], bias: fn(Vector) -> Block) -> Motion {
  flat = cloth.mesh.points
  (pivot, goal) = (middle(flat, batches[0]), middle(cloth.places, batches[0]))
  var pairs = diagonal(0.0)
  for order, batch in batches {
    for pin in batch {
      arm = cloth.places[pin] - goal
      pairs += (outer(arm, flat[pin] - pivot) + bias(arm)) * 0.01.powi(order)
    }
  }

  Motion { pivot, turn: rigid.best_turn(pairs), shift: goal - pivot }
}

// Returns how near to their places pins can be brought without bending, as a root mean square.
fn misfit(cloth: Cloth, pins: [Size]) -> F64 {
  motion = closest_motion(cloth, [copy pins], _ => diagonal(0.0))
  gaps = pins.map(pin => cloth.travel(pin) - motion.offset(cloth.mesh.points[pin], 1.0))
  (gaps.sum(gap => gap.length_squared()) / F64(pins.size)).sqrt()
}

// Pins along a straight edge leave the part free to turn, so a slight tug makes it hang down. It's
// enough to outweigh coordinates that were rounded to six decimals. Those have less say the better
// the places fit, and so does the tug, which mustn't overturn a narrow band of pins.
pub fn Part.best_motion(self, cloth: Cloth) -> Motion {
  flat = cloth.mesh.points
  tug = outer(vector(0.0, 0.0, -1e-5), middle(flat, @points) - middle(flat, @batches[0]))
  closest_motion(cloth, @batches, arm => tug * if @is_flat() { @misfit } else { arm.length() })
}
