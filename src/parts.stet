// The parts of the cloth that have to be taken to their places. Pieces that share a point can't go
// separate ways, so they're in one part.
import graph
import ./cloth { Cloth }
import ./geometry { Vector, outer, vector }
import ./rigid { Motion }

pub data Part { points: List<Size>, pins: List<Size> }

fn middle(positions: [Vector], points: [Size]) -> Vector {
  var sum = Vector.zero()
  for point in points { sum += positions[point] }
  sum / F64(points.size)
}

// Leaves out any part whose pins already lie at their places.
pub fn to_move(cloth: Cloth) -> List<Part> {
  edges = cloth.mesh.sides().map(side => (Int(side.from), Int(side.to)))
  links = graph.Graph.from_edges(cloth.mesh.points.size, edges) else panic("corners are points")
  var parts = List<Part>()
  for members in links.connected_components().to_lists() {
    points = members.map(point => Size(point))
    pins = points.filter(point => cloth.is_pinned[point])
    if pins.any(pin => cloth.travel(pin) != Vector.zero()) { parts.push(Part { points, pins }) }
  }

  parts
}

// Returns the motion that brings the pins closest to their places.
pub fn Part.best_motion(self, cloth: Cloth) -> Motion {
  flat = cloth.mesh.points
  (pivot, goal) = (middle(flat, @pins), middle(cloth.places, @pins))

  // Pins along a straight edge leave it free to turn, so a slight tug lets the rest hang down.
  bulk = middle(flat, @points) - pivot
  var pairs = outer(vector(0.0, 0.0, -1e-6 * bulk.length()), bulk)
  for pin in @pins { pairs += outer(cloth.places[pin] - goal, flat[pin] - pivot) }
  Motion { pivot, turn: rigid.best_turn(pairs), shift: goal - pivot }
}
