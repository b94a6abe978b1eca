// The parts of the cloth that have to be taken to their places. Pieces that share a point can't go
// separate ways, so they're in one part.
import graph
import ./cloth { Cloth }
import ./geometry { Vector }
import ./handling { Handling }

pub data Part {
  points: List<Size>,
  triangles: List<Size>,
  size: F64,   // in meters
  grain: F64,  // about the size of a triangle, in meters
  handling: Handling,
}

// A finer mesh is given the grain of one with this many triangles, so that it goes the same way.
const most_grains = 500

fn Part.new(
  cloth: Cloth,
  take points: List<Size>,
  take triangles: List<Size>,
  max_batches: Size,
) -> Part {
  area = triangles.sum(triangle => cloth.facets[triangle].flat_area)
  grain = (area / F64(min(triangles.size, most_grains))).sqrt()
  Part {
    handling: handling.choose(cloth, points, grain, max_batches),
    size: cloth.mesh.extent(points),
    grain,
    points,
    triangles,
  }
}

// Leaves out any part whose pins already lie at their places.
pub fn to_move(cloth: Cloth, max_batches: Size) -> List<Part> {
  edges = cloth.mesh.sides().map(side => (Int(side.from), Int(side.to)))
  links = graph.Graph.from_edges(cloth.mesh.points.size, edges) else panic("corners are points")
  var by_first_corner = List.filled(cloth.mesh.points.size, List<Size>()), parts = List<Part>()
  for triangle, corners in cloth.mesh.triangles { by_first_corner[corners[0]].push(triangle) }
  for members in links.connected_components().to_lists() {
    points = members.map(point => Size(point))
    if points.any(point => cloth.is_pinned[point] and cloth.travel(point) != Vector.zero()) {
      parts.push(Part(cloth, points, points.flat_map(point => by_first_corner[point]), max_batches))
    }
  }

  parts
}
