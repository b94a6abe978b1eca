// Decides whether a mesh is flat cloth that could be cut out.
import ./geometry { Vector, negligible }
import ./mesh { Mesh, Triangle }
import ./pieces { Piece }

pub type Flaw =
  | no_triangles
  | loose_point(point: Size)
  | out_of_range(triangle: Size)
  | collapsed(triangle: Size)
  | not_flat(triangle: Size)
  | inside_out(triangle: Size)
  | overlap(first: Size, second: Size)

pub fn Flaw.message(self) -> Text {
  match self {
    :no_triangles => "the mesh has no triangles"
    :loose_point(point) => "point {point + 1} isn't part of any triangle"
    :out_of_range(triangle) => "triangle {triangle + 1} is too large or too small to compute with"
    :collapsed(triangle) => "triangle {triangle + 1} is inverted: it has collapsed"
    :not_flat(triangle) => "the piece that has triangle {triangle + 1} isn't flat"
    :inside_out(triangle) =>
      "triangle {triangle + 1} is inverted: it faces the opposite way to the rest of its piece"
    :overlap(first, second) => "triangles {first + 1} and {second + 1} overlap"
  }
}

// A mesh that has passed `check`, which is the only way to make one.
pub type Pattern { pub readonly mesh: Mesh, pub readonly pieces: List<Piece> }
  claim pieces.are_all_of(@mesh.triangles, @pieces)
  claim uses_just_its_points(@mesh) and not has_overlap(@mesh.triangles)
  claim every triangle in 0..@mesh.triangles.size { has_height(@mesh, triangle) }
  claim every piece in @pieces { is_flat_and_face_up(@mesh, piece) }

// A triangle has collapsed if its height is negligible beside its longest side.
fn has_height(mesh: Mesh, triangle: Size) -> Bool {
  base = mesh.longest_side(triangle)
  2.0 * mesh.area_vector(triangle).length() > negligible * base * base
}

fn check_triangles(mesh: Mesh) {
  claim if succeeds {
    every triangle in 0..mesh.triangles.size { has_height(mesh, triangle) }
  }

  for triangle in 0..mesh.triangles.size {
    // Measuring an area takes the fourth power of a length, which has to fit in a float.
    base = mesh.longest_side(triangle)
    if base > 1e70 or 0.0 < base < 1e-70 { fail Flaw.out_of_range(triangle) }
    if not has_height(mesh, triangle) { fail Flaw.collapsed(triangle) }
  }
}

spec fn uses_just_its_points(mesh: Mesh) -> Bool {
  (every corners in mesh.triangles { corners.all(point => point < mesh.points.size) })
    and every point in 0..mesh.points.size { mesh.triangles.any(corners => corners.has(point)) }
}

fn check_every_point_is_used(mesh: Mesh) {
  claim succeeds == uses_just_its_points(mesh)

  var is_used = List.filled(mesh.points.size, false)
  for at, corners in mesh.triangles {
    invariant every point in 0..is_used.size {
      is_used[point] == any done in 0..at { mesh.triangles[done].has(point) }
    }

    for point in corners { is_used[point] = true }
  }

  if is_used.find(false) is some(point) { fail Flaw.loose_point(point) }
}

type Direction = Vector where (it.length() - 1.0).abs() <= 1e-9

// Returns the normal of a piece's plane, on the side that most of its triangles face. Returns none
// if their areas cancel out, which can't happen in one plane.
fn facing(mesh: Mesh, piece: Piece) -> Direction? {
  first = mesh.area_vector(piece.triangles[0])
  var total = Vector.zero(), opposed = 0
  for triangle in piece.triangles {
    area = mesh.area_vector(triangle)
    is_opposed = area.dot(first) < 0.0
    total = if is_opposed { total - area } else { total + area }
    opposed += Int(is_opposed)
  }

  normal = total / total.length()
  Direction.of(if 2 * opposed > piece.triangles.size { normal * -1.0 } else { normal })
}

spec fn all_face(mesh: Mesh, piece: Piece, normal: Vector) -> Bool {
  every triangle in piece.triangles { mesh.area_vector(triangle).dot(normal) > 0.0 }
}

// Whether each point is within 1/10,000 of the piece's size of the plane through the first one.
spec fn lies_in_plane(mesh: Mesh, piece: Piece, normal: Vector) -> Bool {
  every point in piece.points {
    height = (mesh.points[point] - mesh.points[piece.points[0]]).dot(normal)
    height.abs() <= 1e-4 * mesh.extent(piece.points)
  }
}

// This doesn't mention `facing`, so it holds even if that's wrong.
spec fn is_flat_and_face_up(mesh: Mesh, piece: Piece) -> Bool {
  any up: Direction { lies_in_plane(mesh, piece, up) and all_face(mesh, piece, up) }
}

fn check_piece(mesh: Mesh, piece: Piece) {
  claim if succeeds { is_flat_and_face_up(mesh, piece) }

  normal = facing(mesh, piece) else fail Flaw.not_flat(piece.triangles[0])
  origin = mesh.points[piece.points[0]]
  thickness = negligible * mesh.extent(piece.points)
  if not piece.points.all(point => (mesh.points[point] - origin).dot(normal).abs() <= thickness) {
    fail Flaw.not_flat(piece.triangles[0])
  }

  for triangle in piece.triangles {
    if not mesh.area_vector(triangle).dot(normal) > 0.0 { fail Flaw.inside_out(triangle) }
  }
}

// Whether two triangles run the same way along an edge.
spec fn has_overlap(triangles: [Triangle]) -> Bool {
  any a in 0..triangles.size {
    any b in 0..a {
      any j in 0..3 {
        any k in 0..3 { ends(triangles[a], j) == ends(triangles[b], k) }
      }
    }
  }
}

spec fn ends(corners: Triangle, side: Int) -> (Size, Size) {
  (corners[side.floor_mod(3)], corners[(side + 1).floor_mod(3)])
}

// Triangles that face the same way and run the same way along an edge are on the same side of it.
// Once there are none of those, no edge has more than two triangles.
fn check_edges(mesh: Mesh) {
  claim if succeeds { not has_overlap(mesh.triangles) }

  var owners = Map<(Size, Size), Size>()
  for triangle, corners in mesh.triangles {
    invariant every done in 0..triangle {
      every k in 0..3 { owners.get(ends(mesh.triangles[done], k)) == done }
    }

    for k in 0..3 {
      owner = owners.get_or_insert((corners[k], corners[(k + 1) % 3]), triangle)
      if owner != triangle { fail Flaw.overlap(owner, triangle) }
    }
  }
}

pub fn check(take mesh: Mesh) -> Pattern {
  claim if succeeds { identical(result.mesh, old mesh) }

  if mesh.triangles.is_empty() { fail Flaw.no_triangles }
  check_triangles(mesh)
  check_every_point_is_used(mesh)
  found = pieces.find(mesh)
  for piece in found { check_piece(mesh, piece) }
  check_edges(mesh)
  Pattern { mesh, pieces: found }
}
