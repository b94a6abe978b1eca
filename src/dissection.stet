// Plans the order in which to eliminate points from a sparse matrix, by nested dissection: a seam
// of points cuts the cloth in two, each half is cut in the same way, and a seam comes after the
// halves that it parts. That keeps the factor of the matrix sparse.
import graph
import ./geometry { Vector }
import ./sparse { Matrix }

// Points that are eliminated together, in one dense matrix.
pub data Front {
  points: List<Size>,    // its own, and then the later ones that they affect, in elimination order
  own: Size,             // how many of those are its own
  children: List<Size>,  // the earlier fronts that pass their remainders to it
}

// Cutting a patch of this many points saves less than it costs.
const patch_size = 8

data Cut { halves: [List<Size>; 2], seam: List<Size> }

// Takes the seam out of `near`, so that what's left of it doesn't touch `far`.
fn cut_from(matrix: Matrix, near: [Size], far: [Size]) -> Cut {
  far_points = Set.of(far)
  var rest = List<Size>(), seam = List<Size>()
  for point in near {
    touches = matrix.rows[point].any(entry => far_points.has(entry.column))
    if touches { seam.push(point) } else { rest.push(point) }
  }

  Cut { halves: [rest, copy far], seam }
}

// Halves the points along each axis, and returns the cut with the shortest seam.
fn best_cut(matrix: Matrix, positions: [Vector], points: [Size]) -> Cut {
  var cuts = List<Cut>()
  for axis in 0..3 {
    in_order = points.sorted_by(point => positions[point].component(axis))
    (low, high) = (in_order[..points.size / 2], in_order[points.size / 2..])
    cuts.push(cut_from(matrix, low, high))
    cuts.push(cut_from(matrix, high, low))
  }

  cuts.min_by(cut => cut.seam.size) else panic("there are six cuts")
}

// Adds the fronts for these points, each with only its own points so far.
fn add_fronts(matrix: Matrix, positions: [Vector], points: [Size], edit fronts: List<Front>) {
  if points.size <= patch_size {
    fronts.push(Front { points: copy points, own: points.size, children: [] })
    return
  }

  cut = best_cut(matrix, positions, points)
  add_seam(matrix, positions, cut.seam, cut.halves, edit fronts)
}

// Adds the fronts for the parts that a seam keeps apart, and then the seam's.
fn add_seam(
  matrix: Matrix,
  positions: [Vector],
  seam: [Size],
  parts: [List<Size>],
  edit fronts: List<Front>,
) {
  var children = List<Size>()
  for points in parts {
    add_fronts(matrix, positions, points, edit fronts)
    children.push(fronts.size - 1)
  }

  fronts.push(Front { points: copy seam, own: seam.size, children })
}

// Sorts points into groups that don't act on each other. Pieces may lie on top of one another, so a
// cut by position wouldn't part them.
fn unconnected_groups(matrix: Matrix, points: [Size]) -> List<List<Size>> {
  var places = Map<Size, Size>()
  for place, point in points { places[point] = place }
  links = graph.Graph.of(points, (edges, point) => {
    edges.add_all(matrix.rows[point].filter_map(entry => Int(try places.get(entry.column))))
  })

  links.connected_components().to_lists().map(group => group.map(place => points[place]))
}

// Plans to solve for the points in `unknowns`, in any matrix that has entries where this one does.
// Each front comes after its children.
pub fn plan(matrix: Matrix, positions: [Vector], unknowns: [Size]) -> List<Front> {
  var fronts = List<Front>()
  add_seam(matrix, positions, [], unconnected_groups(matrix, unknowns), edit fronts)

  // The points that are still to be eliminated, with their turns.
  var waiting = Map<Size, Size>()
  for front in fronts {
    for point in front.points { waiting[point] = waiting.size }
  }

  for index in 0..fronts.size {
    var affected = Set<Size>()
    for point in fronts[index].points {
      _ = waiting.swap_remove(point)
      for entry in matrix.rows[point] { affected.add(entry.column) }
    }

    for child in fronts[index].children { affected.extend(fronts[child].points) }
    later = affected.keys().filter_map(point => (try waiting.get(point), point))
    for (_, point) in later.sorted() { fronts[index].points.push(point) }
  }

  fronts
}
