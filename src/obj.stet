// Reads and writes meshes in the Wavefront OBJ format.
import ./geometry { Vector, vector }
import ./mesh { Mesh, Triangle }

pub table Mistake | message: Str {
  bad_point       | "a point needs three numbers, as in `v 0.1 0.2 0`"
  not_a_triangle  | "a face needs exactly three corners, as in `f 1 2 3`"
  unknown_point   | "a corner has to be the number of a point that's listed above it"
  unknown_keyword | "expected a point (`v`), a triangle (`f`) or a comment (`#`)"
}

pub data BadLine { number: Int, mistake: Mistake }

pub fn BadLine.message(self) -> Text { "line {@number} of the mesh: {@mistake.message}" }

// Modeling programs write these for textures, shading and grouping, which don't affect the drape.
const ignored_keywords: List<Text> = ["vt", "vn", "vp", "o", "g", "s", "mtllib", "usemtl"]

// Some programs put a color after the coordinates, so further numbers are allowed.
fn parse_point(words: [Str]) -> Vector {
  numbers = words.map(word => word.to_float() else fail Mistake.bad_point)
  [x, y, z, ..] = numbers else fail Mistake.bad_point
  vector(x, y, z)
}

// A corner is `7`, or `7/2/5` with a texture and a normal. -1 is the latest point.
fn parse_corner(word: Str, point_count: Size) -> Size {
  claim if succeeds { result < point_count }

  number = word.cut('/').0.to_int() else fail Mistake.unknown_point
  if number == 0 or number > point_count or number < -point_count { fail Mistake.unknown_point }
  if number > 0 { number - 1 } else { point_count + number }
}

fn parse_triangle(words: [Str], point_count: Size) -> Triangle {
  [a, b, c] = words else fail Mistake.not_a_triangle
  [parse_corner(a, point_count), parse_corner(b, point_count), parse_corner(c, point_count)]
}

fn add_line(edit mesh: Mesh, line: Str) {
  words = line.cut('#').0.words().list()
  keyword = words.first() else return
  if keyword == "v" {
    mesh.points.push(parse_point(words[1..]))
  } else if keyword == "f" {
    mesh.triangles.push(parse_triangle(words[1..], mesh.points.size))
  } else if not ignored_keywords.any(ignored => ignored == keyword) {
    fail Mistake.unknown_keyword
  }
}

// Names and comments may be in any encoding.
pub fn parse(file: [u8]) -> Mesh {
  text = file.utf8_lossy()
  var mesh = Mesh { points: [], triangles: [] }
  for index, line in text.trim_prefix("\u{feff}").lines() {
    add_line(edit mesh, line) catch mistake { fail BadLine { number: index + 1, mistake } }
  }

  mesh
}

fn format_triangles(mesh: Mesh) -> Text {
  var text = ""
  for corners in mesh.triangles {
    text.add("f {corners[0] + 1} {corners[1] + 1} {corners[2] + 1}\n")
  }

  text
}

// Coordinates are written with all their digits, so they read back exactly.
pub fn format(mesh: Mesh) -> Text {
  var text = ""
  for point in mesh.points { text.add("v {point.x} {point.y} {point.z}\n") }
  text + format_triangles(mesh)
}

pub type Decimals = Int where 1 <= it <= 12

// `to_fixed` rounds the exact value. `round_to` scales it first, so it can go the wrong way beside
// a tie.
pub fn rounded(coordinate: F64, decimals: Decimals) -> Text {
  text = coordinate.to_fixed(decimals).without_trailing_zeros()
  if text == "-0" { "0" } else { text }
}

// The points that aren't rounded read back exactly. No coordinate has an exponent.
pub fn format_rounded(mesh: Mesh, decimals: Decimals, is_rounded: [Bool]) -> Text {
  var text = ""
  for at, point in mesh.points {
    words = [point.x, point.y, point.z].map(coordinate => {
      if is_rounded[at] { rounded(coordinate, decimals) } else { coordinate.without_exponent() }
    })

    text.add("v {words.join(" ")}\n")
  }

  text + format_triangles(mesh)
}
