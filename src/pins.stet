// Reads the list of pins, and decides whether they hold every piece of the cloth.
import ./geometry { Vector, negligible }
import ./mesh { Mesh }
import ./pattern { Pattern }
import ./pieces { Piece }

pub data BadPin { word: Text, point_count: Size }

pub fn BadPin.message(self) -> Text {
  "--pins: `{@word}` isn't a point from 1 to {@point_count}, or a range of them such as 1-3"
}

// Reads lists such as `1,5,9-12`, and returns whether each point is in any of them.
pub fn parse(lists: [Text], point_count: Size) -> List<Bool> {
  claim if succeeds { result.size == point_count }

  var is_pinned = List.filled(point_count, false)
  spaced = lists.join(" ").replace(",", " ")
  for word in spaced.words() {
    (start, end) = word.cut('-')
    bad_pin = BadPin { word, point_count }
    first = start.to_int() else fail bad_pin
    last = (end else start).to_int() else fail bad_pin
    if not 1 <= first <= last <= point_count { fail bad_pin }
    is_pinned[first - 1..last].fill(true)
  }

  is_pinned
}

// For each point, whether it's pinned, and if so, where.
pub data Pinning { is_pinned: List<Bool>, places: List<Vector> }

// Points that are only listed stay where they lie in the pattern.
pub fn Pinning.new(mesh: Mesh, is_listed: [Bool], placed: Map<Size, Vector> = Map()) -> Pinning {
  require is_listed.size == mesh.points.size

  claim result.is_pinned.size == mesh.points.size and result.places.size == mesh.points.size
  claim every point, lying in mesh.points {
    if placed.get(point) is some(place) {
      result.is_pinned[point] and identical(result.places[point], place)
    } else {
      result.is_pinned[point] == is_listed[point] and identical(result.places[point], lying)
    }
  }

  Pinning {
    is_pinned: List.filled_by(mesh.points.size, point => is_listed[point] or placed.has(point)),
    places: List.filled_by(mesh.points.size, point => placed.get(point) else mesh.points[point]),
  }
}

pub table Weakness | message: Str {
  no_pins          | "has no pins, so it would fall"
  one_pin          | "has only one pin, so it could spin about it"
  two_pins         | "has only two pins, so it could spin about the line between them"
  in_line          | "has all its pins in one line, so it could spin about that line"
}

// `number` is the piece's place among the pattern's pieces.
pub data LoosePiece { number: Size, piece: Piece, weakness: Weakness }

pub data TooFewPins { loose: List<LoosePiece> }

// Lists rising indexes as the user counts them, in the form that `parse` reads.
fn ranges(indexes: [Size]) -> Text {
  var parts = List<Text>(), start = 0
  for at, index in indexes {
    if indexes.get(at + 1) == index + 1 { continue }
    parts.push(if at == start { "{index + 1}" } else { "{indexes[start] + 1}-{index + 1}" })
    start = at + 1
  }

  parts.join(",")
}

pub fn TooFewPins.message(self) -> Text {
  var lines: List<Text> = ["too few pins: each piece needs three that aren't in one line"]
  for loose in @loose {
    members = "triangles {ranges(loose.piece.triangles)}; points {ranges(loose.piece.points)}"
    lines.push("  piece {loose.number + 1} {loose.weakness.message} ({members})")
  }

  lines.join("\n")
}

fn distance(places: [Vector], a: Size, b: Size) -> F64 { (places[b] - places[a]).length() }

// Whether c is farther from the line through a and b than rounding could explain.
fn is_off_line(places: [Vector], piece_extent: F64, a: Size, b: Size, c: Size) -> Bool {
  line = places[b] - places[a]
  line.cross(places[c] - places[a]).length() > negligible * piece_extent * line.length()
}

spec fn is_a_pin(is_pinned: [Bool], point: Size) -> Bool { is_pinned.get(point) == true }

spec fn pins_of(piece: Piece, is_pinned: [Bool]) -> [Size] {
  piece.points.filter(point => is_a_pin(is_pinned, point))
}

// Whether no pin is farther from a than b is. Rounding could tilt a line through two close pins.
spec fn spans(places: [Vector], pins: [Size], a: Size, b: Size) -> Bool {
  every pin in pins { not distance(places, a, pin) > distance(places, a, b) }
}

spec fn is_held(mesh: Mesh, piece: Piece, pinning: Pinning) -> Bool {
  pins = pins_of(piece, pinning.is_pinned)
  pins.size >= 3 and any b in pins {
    spans(pinning.places, pins, pins[0], b) and any c in pins {
      is_off_line(pinning.places, mesh.extent(piece.points), pins[0], b, c)
    }
  }
}

// Whether what the user is told about a piece is true.
spec fn has_weakness(mesh: Mesh, piece: Piece, pinning: Pinning, weakness: Weakness) -> Bool {
  pins = pins_of(piece, pinning.is_pinned)
  match weakness {
    :no_pins => pins.size == 0
    :one_pin => pins.size == 1
    :two_pins => pins.size == 2
    :in_line => pins.size >= 3 and any b in pins {
      spans(pinning.places, pins, pins[0], b) and every c in pins {
        not is_off_line(pinning.places, mesh.extent(piece.points), pins[0], b, c)
      }
    }
  }
}

fn find_weakness(mesh: Mesh, piece: Piece, pinning: Pinning) -> Weakness? {
  claim match result {
    none => is_held(mesh, piece, pinning)
    some(weakness) => has_weakness(mesh, piece, pinning, weakness)
  }

  pins = piece.points.filter(point => pinning.is_pinned[point])
  if pins.size == 0 { return :no_pins }
  if pins.size == 1 { return :one_pin }
  if pins.size == 2 { return :two_pins }

  // The line is drawn through pins that are far apart, so that rounding can't tilt it.
  first = pins[0]
  farthest =
    pins.max_by(pin => distance(pinning.places, first, pin)) else panic("there are three pins")
  prove pins == pins_of(piece, pinning.is_pinned)
  prove spans(pinning.places, pins, first, farthest)
  extent = mesh.extent(piece.points)
  for pin in pins {
    if is_off_line(pinning.places, extent, first, farthest, pin) { return none }
  }

  :in_line
}

pub spec fn hold_every_piece(flat: Pattern, pinning: Pinning) -> Bool {
  pinning.places.size == flat.mesh.points.size
    and every piece in flat.pieces { is_held(flat.mesh, piece, pinning) }
}

spec fn is_a_corner(mesh: Mesh, part: [Size], point: Size) -> Bool {
  any triangle in part {
    triangle < mesh.triangles.size and mesh.triangles[triangle].has(point)
  }
}

// This doesn't mention the pieces: any triangles that aren't joined to the rest by an edge have
// three different pins among their own corners.
pub proof fn nothing_can_fall(flat: Pattern, pinning: Pinning, part: List<Size>) {
  require hold_every_piece(flat, pinning), pieces.comes_away(flat.mesh.triangles, part)
  require part.size > 0, part[0] < flat.mesh.triangles.size

  claim any a: Size, b: Size, c: Size {
    a < b < c
      and [a, b, c].all(
        point => is_a_pin(pinning.is_pinned, point) and is_a_corner(flat.mesh, part, point)
      )
  }

  if flat.pieces.first_where(piece => piece.triangles.has(part[0])) is some(piece) {
    prove pieces.is_a_piece(flat.mesh.triangles, piece)
    prove every triangle in piece.triangles { part.has(triangle) }
    prove every point in piece.points { is_a_corner(flat.mesh, part, point) }
    pins = pins_of(piece, pinning.is_pinned)
    prove pins.size >= 3
    prove every j in 0..piece.points.size {
      every i in 0..j { piece.points[i] < piece.points[j] }
    }

    prove pins[0] < pins[1] < pins[2]
  }
}

// Fails with every piece that could fall or spin.
pub fn check(flat: Pattern, pinning: Pinning) {
  require pinning.is_pinned.size == flat.mesh.points.size
  require pinning.places.size == flat.mesh.points.size

  claim if succeeds { hold_every_piece(flat, pinning) }

  // A refusal names every piece that isn't held, and what it says of each is true.
  claim if fails TooFewPins { loose } {
    loose.size > 0
      and (every number, piece in flat.pieces {
        is_held(flat.mesh, piece, pinning) or loose.any(named => named.number == number)
      })
      and every named in loose {
        flat.pieces.get(named.number) == named.piece
          and has_weakness(flat.mesh, named.piece, pinning, named.weakness)
      }
  }

  var loose = List<LoosePiece>()
  for number, piece in flat.pieces {
    if find_weakness(flat.mesh, piece, pinning) is some(weakness) {
      loose.push(LoosePiece { number, piece, weakness })
    }
  }

  if not loose.is_empty() { fail TooFewPins { loose } }
}
