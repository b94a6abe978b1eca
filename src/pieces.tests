import ./geometry { Vector }

// With so few points, triangles often share a point, an edge or all three corners.
type Point = Int where 0 <= it < 9
type Triangles = List<[Point; 3]> where it.size <= 12

fn pieces_of(triangles: [Triangle]) -> List<Piece> {
  find(Mesh { points: List.filled(9, Vector.zero()), triangles })
}

// Gives triangles that have two points in common the lower of their labels, until none changes.
fn plain_pieces(triangles: [Triangle]) -> List<Piece> {
  (all, points) =
    (List.filled_by(triangles.size, at => Size(at)), List.filled_by(9, at => Size(at)))
  var labels = copy all
  for _ in all {
    for a in all {
      for b in all {
        common = points.count(point => triangles[a].has(point) and triangles[b].has(point))
        if common >= 2 { labels[a] = min(labels[a], labels[b]) }
      }
    }
  }

  all.filter(first => labels[first] == first).map(first => {
    members = all.filter(triangle => labels[triangle] == first)
    Piece {
      triangles: members,
      points: points.filter(point => members.any(member => triangles[member].has(point))),
    }
  })
}

test "finds the same pieces as a plain search does" (drawn: Triangles) {
  triangles = drawn.map(([a, b, c]) => [Size(a), Size(b), Size(c)])
  expect pieces_of(triangles) == plain_pieces(triangles)
}

test "a late triangle joins two parts that seemed to be separate" {
  expect pieces_of([[0, 1, 2], [6, 7, 8], [2, 3, 4], [1, 3, 2]]) == [
    Piece { triangles: [0, 2, 3], points: [0, 1, 2, 3, 4] },
    Piece { triangles: [1], points: [6, 7, 8] },
  ]
}

test "a great many triangles on one edge don't take long" {
  expect pieces_of(List.filled(50_000, [0, 1, 2])).size == 1
}
