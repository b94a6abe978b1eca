// Reads the list of pins, and decides whether they hold every piece of the cloth.
import ./geometry { negligible }
import ./mesh { Mesh }
import ./pattern { Pattern }
import ./pieces { Piece }

pub data BadPin { word: Text, point_count: Size }

pub fn BadPin.message(self) -> Text {
  "--pins: `{@word}` isn't a point from 1 to {@point_count}, or a range of them such as 1-3"
}

// Reads lists such as `1,5,9-12`, and returns whether each point is in any of them.
pub fn parse(lists: [Text], point_count: Size) -> List<Bool> {
  var is_pinned = List.filled(point_count, false)
  spaced = lists.join(" ").replace(",", " ")
  for word in spaced.words() {
    (start, end) = word.cut('-')
    bad_pin = BadPin { word, point_count }
    first = start.to_int() else fail bad_pin
    last = (end else start).to_int() else fail bad_pin
    if not 1 <= first <= last <= point_count { fail bad_pin }
    is_pinned[first - 1..last].fill(true)
  }

  is_pinned
}

pub table Weakness | message: Str {
  no_pins          | "has no pins, so it would fall"
  one_pin          | "has only one pin, so it could spin about it"
  two_pins         | "has only two pins, so it could spin about the line between them"
  in_line          | "has all its pins in one line, so it could spin about that line"
}

// `number` is the piece's place among the pattern's pieces.
pub data LoosePiece { number: Size, piece: Piece, weakness: Weakness }

pub data TooFewPins { loose: List<LoosePiece> }

// Lists rising indexes as the user counts them, in the form that `parse` reads.
fn ranges(indexes: [Size]) -> Text {
  var parts = List<Text>(), start = 0
  for at, index in indexes {
    if indexes.get(at + 1) == index + 1 { continue }
    parts.push(if at == start { "{index + 1}" } else { "{indexes[start] + 1}-{index + 1}" })
    start = at + 1
  }

  parts.join(",")
}

pub fn TooFewPins.message(self) -> Text {
  var lines: List<Text> = ["too few pins: each piece needs three that aren't in one line"]
  for loose in @loose {
    members = "triangles {ranges(loose.piece.triangles)}; points {ranges(loose.piece.points)}"
    lines.push("  piece {loose.number + 1} {loose.weakness.message} ({members})")
  }

  lines.join("\n")
}

fn distance(mesh: Mesh, a: Size, b: Size) -> F64 { (mesh.points[b] - mesh.points[a]).length() }

// Whether c is farther from the line through a and b than rounding could explain.
fn is_off_line(mesh: Mesh, piece_extent: F64, a: Size, b: Size, c: Size) -> Bool {
  line = mesh.points[b] - mesh.points[a]
  line.cross(mesh.points[c] - mesh.points[a]).length() > negligible * piece_extent * line.length()
}

spec fn is_a_pin(is_pinned: [Bool], point: Size) -> Bool { is_pinned.get(point) == true }

spec fn pins_of(piece: Piece, is_pinned: [Bool]) -> [Size] {
  piece.points.filter(point => is_a_pin(is_pinned, point))
}

// Whether no pin is farther from a than b is. Rounding could tilt a line through two close pins.
spec fn spans(mesh: Mesh, pins: [Size], a: Size, b: Size) -> Bool {
  every pin in pins { not distance(mesh, a, pin) > distance(mesh, a, b) }
}

spec fn is_held(mesh: Mesh, piece: Piece, is_pinned: [Bool]) -> Bool {
  pins = pins_of(piece, is_pinned)
  pins.size >= 3 and any b in pins {
    spans(mesh, pins, pins[0], b)
      and any c in pins { is_off_line(mesh, mesh.extent(piece.points), pins[0], b, c) }
  }
}

// Whether what the user is told about a piece is true.
spec fn has_weakness(mesh: Mesh, piece: Piece, is_pinned: [Bool], weakness: Weakness) -> Bool {
  pins = pins_of(piece, is_pinned)
  match weakness {
    :no_pins => pins.size == 0
    :one_pin => pins.size == 1
    :two_pins => pins.size == 2
    :in_line => pins.size >= 3 and any b in pins {
      spans(mesh, pins, pins[0], b) and every c in pins {
        not is_off_line(mesh, mesh.extent(piece.points), pins[0], b, c)
      }
    }
  }
}

fn find_weakness(mesh: Mesh, piece: Piece, is_pinned: [Bool]) -> Weakness? {
  claim match result {
    none => is_held(mesh, piece, is_pinned)
    some(weakness) => has_weakness(mesh, piece, is_pinned, weakness)
  }

  pins = piece.points.filter(point => is_pinned[point])
  if pins.size == 0 { return :no_pins }
  if pins.size == 1 { return :one_pin }
  if pins.size == 2 { return :two_pins }

  // The line is drawn through pins that are far apart, so that rounding can't tilt it.
  first = pins[0]
  farthest = pins.max_by(pin => distance(mesh, first, pin)) else panic("there are three pins")
  prove pins == pins_of(piece, is_pinned)
  prove spans(mesh, pins, first, farthest)
  extent = mesh.extent(piece.points)
  for pin in pins {
    if is_off_line(mesh, extent, first, farthest, pin) { return none }
  }

  :in_line
}

pub spec fn hold_every_piece(flat: Pattern, is_pinned: [Bool]) -> Bool {
  every piece in flat.pieces { is_held(flat.mesh, piece, is_pinned) }
}

spec fn is_a_corner(mesh: Mesh, part: [Size], point: Size) -> Bool {
  any triangle in part {
    triangle < mesh.triangles.size and mesh.triangles[triangle].has(point)
  }
}

// This doesn't mention the pieces: any triangles that aren't joined to the rest by an edge have
// three different pins among their own corners.
pub proof fn nothing_can_fall(flat: Pattern, is_pinned: [Bool], part: List<Size>) {
  require hold_every_piece(flat, is_pinned), pieces.comes_away(flat.mesh.triangles, part)
  require part.size > 0, part[0] < flat.mesh.triangles.size

  claim any a: Size, b: Size, c: Size {
    a < b < c
      and [a, b, c].all(point => is_a_pin(is_pinned, point) and is_a_corner(flat.mesh, part, point))
  }

  if flat.pieces.first_where(piece => piece.triangles.has(part[0])) is some(piece) {
    prove pieces.is_a_piece(flat.mesh.triangles, piece)
    prove every triangle in piece.triangles { part.has(triangle) }
    prove every point in piece.points { is_a_corner(flat.mesh, part, point) }
    pins = pins_of(piece, is_pinned)
    prove pins.size >= 3
    prove every j in 0..piece.points.size {
      every i in 0..j { piece.points[i] < piece.points[j] }
    }

    prove pins[0] < pins[1] < pins[2]
  }
}

// Fails with every piece that could fall or spin.
pub fn check(flat: Pattern, is_pinned: [Bool]) {
  require is_pinned.size == flat.mesh.points.size

  claim if succeeds { hold_every_piece(flat, is_pinned) }

  // A refusal names every piece that isn't held, and what it says of each is true.
  claim if fails TooFewPins { loose } {
    loose.size > 0
      and (every number, piece in flat.pieces {
        is_held(flat.mesh, piece, is_pinned) or loose.any(named => named.number == number)
      })
      and every named in loose {
        flat.pieces.get(named.number) == named.piece
          and has_weakness(flat.mesh, named.piece, is_pinned, named.weakness)
      }
  }

  var loose = List<LoosePiece>()
  for number, piece in flat.pieces {
    if find_weakness(flat.mesh, piece, is_pinned) is some(weakness) {
      loose.push(LoosePiece { number, piece, weakness })
    }
  }

  if not loose.is_empty() { fail TooFewPins { loose } }
}
