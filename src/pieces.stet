// Finds a mesh's pieces. Triangles that only meet at a point could spin about it, so it takes a
// shared edge to join them.
import ./mesh { Mesh, Triangle }

// Triangles that are joined by their edges, and all their corners. Both are in rising order.
pub data Piece { triangles: List<Size>, points: List<Size> }

spec fn share_an_edge(first: Triangle, second: Triangle) -> Bool {
  any j in 0..3 {
    any k in 0..3 {
      first[j] < first[k] and second.has(first[j]) and second.has(first[k])
    }
  }
}

// Whether some triangles could be lifted away from the others without cutting along an edge.
pub spec fn comes_away(triangles: [Triangle], part: [Size]) -> Bool {
  every a in 0..triangles.size {
    every b in 0..triangles.size {
      if share_an_edge(triangles[a], triangles[b]) { part.has(a) == part.has(b) }
    }
  }
}

// Whether it would take such a cut to separate any two of these triangles.
spec fn holds_together(triangles: [Triangle], members: [Size]) -> Bool {
  every part: List<Size> {
    if comes_away(triangles, part) {
      every member in members { part.has(member) == part.has(members[0]) }
    }
  }
}

spec fn is_rising(indexes: [Size]) -> Bool {
  every at in 1..indexes.size { indexes[at - 1] < indexes[at] }
}

spec fn are_corners(triangles: [Triangle], members: [Size], points: [Size]) -> Bool {
  (every member in members {
    member < triangles.size and every point in triangles[member] { points.has(point) }
  })
    and every point in points {
      any member in members { member < triangles.size and triangles[member].has(point) }
    }
}

// A piece is neither part of a larger one, nor two that were taken for one.
pub spec fn is_a_piece(triangles: [Triangle], piece: Piece) -> Bool {
  piece.triangles.size > 0
    and comes_away(triangles, piece.triangles)
    and holds_together(triangles, piece.triangles)
    and are_corners(triangles, piece.triangles, piece.points)
    and is_rising(piece.points)
}

pub spec fn is_in_any(pieces: [Piece], triangle: Size) -> Bool {
  any piece in pieces { piece.triangles.has(triangle) }
}

spec fn are_apart(pieces: [Piece]) -> Bool {
  every later in 0..pieces.size {
    every earlier in 0..later {
      every triangle in pieces[earlier].triangles { not pieces[later].triangles.has(triangle) }
    }
  }
}

// No piece is left out, and none is listed twice.
pub spec fn are_all_of(triangles: [Triangle], pieces: [Piece]) -> Bool {
  (every piece in pieces { is_a_piece(triangles, piece) })
    and (every triangle in 0..triangles.size { is_in_any(pieces, triangle) })
    and are_apart(pieces)
}

// For each triangle, some that share an edge with it.
type Links = List<List<Size>>

// Whether each link goes both ways, and crosses a shared edge.
spec fn are_sound(triangles: [Triangle], links: Links) -> Bool {
  links.size == triangles.size and every a in 0..links.size {
    every b in links[a] {
      b < links.size and links[b].has(a) and share_an_edge(triangles[a], triangles[b])
    }
  }
}

// Whether any two triangles that share an edge are linked by way of some triangle.
spec fn are_complete(triangles: [Triangle], links: Links) -> Bool {
  links.size == triangles.size and every a in 0..links.size {
    every b in 0..links.size {
      if share_an_edge(triangles[a], triangles[b]) {
        any hub in links[a] { links[b].has(hub) }
      }
    }
  }
}

// The first triangle on each edge, by the edge's lower and higher ends.
type Hubs = Map<(Size, Size), Size>

// Whether a triangle's links have the hubs of its first `count` sides.
spec fn has_hubs(linked: [Size], hubs: Hubs, corners: Triangle, count: Int) -> Bool {
  every k in 0..min(count, 3) {
    (from, to) = (corners[k], corners[(k + 1) % 3])
    from == to or (hubs.get((min(from, to), max(from, to))) is some(hub) and linked.has(hub))
  }
}

// Links each triangle with the first one on each of its edges. Linking every pair would take
// quadratic time on a bad mesh that has many triangles on one edge.
fn link(triangles: [Triangle]) -> Links {
  claim are_sound(triangles, result) and are_complete(triangles, result)

  var links = List.filled(triangles.size, List<Size>()), hubs = Hubs()
  for triangle, corners in triangles {
    invariant are_sound(triangles, links)
    invariant every done in 0..triangle { has_hubs(links[done], hubs, triangles[done], 3) }

    for k in 0..3 {
      invariant are_sound(triangles, links) and has_hubs(links[triangle], hubs, corners, k)
      invariant every done in 0..triangle { has_hubs(links[done], hubs, triangles[done], 3) }
      invariant every (low, high), hub in hubs {
        hub < triangles.size and triangles[hub].has(low) and triangles[hub].has(high)
      }

      (from, to) = (corners[k], corners[(k + 1) % 3])
      if from == to { continue }
      hub = hubs.get_or_insert((min(from, to), max(from, to)), triangle)
      links[triangle].push(hub)
      links[hub].push(triangle)
    }
  }

  links
}

// Whether no link leads from a triangle that's been found to one that hasn't.
spec fn is_closed(links: Links, is_found: [Bool]) -> Bool {
  is_found.size == links.size and every a in 0..links.size {
    every b in links[a] { b < links.size and is_found[a] == is_found[b] }
  }
}

// Whether the marks have changed for just these members, which weren't marked before.
spec fn are_newly_found(members: [Size], was_found: [Bool], is_found: [Bool]) -> Bool {
  is_found.size == was_found.size
    and (every member in members { member < was_found.size and not was_found[member] })
    and every at in 0..was_found.size { is_found[at] == (was_found[at] or members.has(at)) }
}

spec fn are_all_found(triangles: [Size], is_found: [Bool]) -> Bool {
  every triangle in triangles { is_found.get(triangle) == true }
}

// Follows the links from `start`, and marks and returns the triangles that they lead to.
fn spread(triangles: [Triangle], links: Links, start: Size, edit is_found: [Bool]) -> List<Size> {
  proved require are_sound(triangles, links) and is_closed(links, is_found)
  proved require start < links.size and not is_found[start]

  claim result.has(start) and holds_together(triangles, result)
  claim are_newly_found(result, old is_found, is_found) and is_closed(links, is_found)

  var members: List<Size> = [start], done: Size = 0
  is_found[start] = true
  while done < members.size {
    invariant every at in 0..done { are_all_found(links[members[at]], is_found) }

    member = members[done]
    for k, next in links[member] {
      invariant are_all_found(links[member][..k], is_found) and holds_together(triangles, members)

      if not is_found[next] {
        is_found[next] = true
        members.push(next)
      }
    }

    done += 1
  }

  members
}

fn corners_of(triangles: [Triangle], members: [Size]) -> List<Size> {
  proved require every member in members { member < triangles.size }
  claim are_corners(triangles, members, result) and is_rising(result)

  var points = List<Size>()
  for at, member in members {
    invariant are_corners(triangles, members[..at], points)

    points.extend(triangles[member])
  }

  points.sort()
  points.dedup()
  points
}

// Returns the pieces in the order of their first triangles.
pub fn find(mesh: Mesh) -> List<Piece> {
  claim are_all_of(mesh.triangles, result)

  links = link(mesh.triangles)
  var pieces = List<Piece>(), is_found = List.filled(links.size, false)
  for start in 0..links.size {
    invariant is_closed(links, is_found) and every done in 0..start { is_found[done] }
    invariant every triangle in 0..links.size { is_found[triangle] == is_in_any(pieces, triangle) }
    invariant are_apart(pieces) and every piece in pieces { is_a_piece(mesh.triangles, piece) }

    if is_found[start] { continue }
    triangles = spread(mesh.triangles, links, start, edit is_found).sorted()
    pieces.push(Piece { points: corners_of(mesh.triangles, triangles), triangles })
  }

  pieces
}
