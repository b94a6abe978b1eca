// Measures how far cloth stands above its pins, which is how much of it could fall over them.
import ./cloth { Cloth }
import ./geometry { Shape }

// Returns each point's height above the pin that's the fewest edges away.
fn heights_above_pins(cloth: Cloth, shape: Shape) -> List<F64> {
  var neighbors = List.filled(shape.size, List<Size>())
  for side in cloth.mesh.sides() {
    neighbors[side.from].push(side.to)
    neighbors[side.to].push(side.from)
  }

  var heights = List.filled(shape.size, 0.0), is_reached = copy cloth.is_pinned
  var waiting = Deque<(Size, F64)>()
  for point, is_pinned in cloth.is_pinned {
    if is_pinned { waiting.push_back((point, cloth.places[point].z)) }
  }

  while waiting.pop_front() is some((point, base)) {
    for next in neighbors[point] {
      if is_reached[next] { continue }
      is_reached[next] = true
      heights[next] = cloth.mesh.points[next].z + shape[next].z - base
      waiting.push_back((next, base))
    }
  }

  heights
}

// Returns how many times as stiff to bend the cloth would have to be to stand as it is, with plenty
// to spare. That makes its bending length its height, and a strip topples at twice that.
pub fn starch_needed(cloth: Cloth, shape: Shape) -> F64 {
  heights = heights_above_pins(cloth, shape)
  var most = 0.0
  for triangle, corners in cloth.mesh.triangles {
    length = cloth.fabrics[triangle].bending_length()
    for point in corners { most = max(most, (heights[point] / length).powi(3)) }
  }

  most
}
