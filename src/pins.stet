// Reads the list of pins, and decides whether they hold every piece of the cloth.
import ./geometry { negligible }
import ./mesh { Mesh }
import ./pattern { Pattern }
import ./pieces { Piece }

pub data BadPin { word: Text, point_count: Size }

pub fn BadPin.message(self) -> Text {
  "--pins: `{@word}` isn't a point from 1 to {@point_count}, or a range of them such as 1-3"
}

// Reads a list such as `1,5,9-12`, and returns whether each point is pinned.
pub fn parse(list: Str, point_count: Size) -> List<Bool> {
  var is_pinned = List.filled(point_count, false)
  spaced = list.replace(",", " ")
  for word in spaced.words() {
    (start, end) = word.cut('-')
    bad_pin = BadPin { word, point_count }
    first = start.to_int() else fail bad_pin
    last = (end else start).to_int() else fail bad_pin
    if not 1 <= first <= last <= point_count { fail bad_pin }
    is_pinned[first - 1..last].fill(true)
  }

  is_pinned
}

pub table Weakness | message: Str {
  no_pins          | "has no pins, so it would fall"
  one_pin          | "has only one pin, so it could spin about it"
  two_pins         | "has only two pins, so it could spin about the line between them"
  in_line          | "has all its pins in one line, so it could spin about that line"
}

// `number` is the piece's place among the pattern's pieces.
pub data LoosePiece { number: Size, piece: Piece, weakness: Weakness }

pub data TooFewPins { loose: List<LoosePiece> }

// Lists rising indexes as the user counts them, in the form that `parse` reads.
fn ranges(indexes: [Size]) -> Text {
  var parts = List<Text>(), start = 0
  for at, index in indexes {
    if indexes.get(at + 1) == index + 1 { continue }
    parts.push(if at == start { "{index + 1}" } else { "{indexes[start] + 1}-{index + 1}" })
    start = at + 1
  }

  parts.join(",")
}

pub fn TooFewPins.message(self) -> Text {
  var lines: List<Text> = ["too few pins: each piece needs three that aren't in one line"]
  for loose in @loose {
    members = "triangles {ranges(loose.piece.triangles)}; points {ranges(loose.piece.points)}"
    lines.push("  piece {loose.number + 1} {loose.weakness.message} ({members})")
  }

  lines.join("\n")
}

// Whether c is farther from the line through a and b than rounding could explain.
fn is_off_line(mesh: Mesh, piece_extent: F64, a: Size, b: Size, c: Size) -> Bool {
  line = mesh.points[b] - mesh.points[a]
  line.cross(mesh.points[c] - mesh.points[a]).length() > negligible * piece_extent * line.length()
}

spec fn is_a_pin(is_pinned: [Bool], point: Size) -> Bool { is_pinned.get(point) == true }

spec fn is_held(mesh: Mesh, piece: Piece, is_pinned: [Bool]) -> Bool {
  piece.points.count(point => is_a_pin(is_pinned, point)) >= 3 and any a in piece.points {
    any b in piece.points {
      any c in piece.points {
        is_a_pin(is_pinned, a)
          and is_a_pin(is_pinned, b)
          and is_a_pin(is_pinned, c)
          and is_off_line(mesh, mesh.extent(piece.points), a, b, c)
      }
    }
  }
}

fn find_weakness(mesh: Mesh, piece: Piece, is_pinned: [Bool]) -> Weakness? {
  claim if result is none { is_held(mesh, piece, is_pinned) }

  pins = piece.points.filter(point => is_pinned[point])
  if pins.size == 0 { return :no_pins }
  if pins.size == 1 { return :one_pin }
  if pins.size == 2 { return :two_pins }

  // The line is drawn through pins that are far apart, so that rounding can't tilt it.
  first = pins[0]
  farthest = pins.max_by(pin => (mesh.points[pin] - mesh.points[first]).length())
    else panic("there are three pins")
  extent = mesh.extent(piece.points)
  for pin in pins {
    if is_off_line(mesh, extent, first, farthest, pin) { return none }
  }

  :in_line
}

pub spec fn hold_every_piece(flat: Pattern, is_pinned: [Bool]) -> Bool {
  every piece in flat.pieces { is_held(flat.mesh, piece, is_pinned) }
}

// Fails with every piece that could fall or spin.
pub fn check(flat: Pattern, is_pinned: [Bool]) {
  require is_pinned.size == flat.mesh.points.size

  claim if succeeds {
    every piece in flat.pieces { is_held(flat.mesh, piece, is_pinned) }
  }

  var loose = List<LoosePiece>()
  for number, piece in flat.pieces {
    if find_weakness(flat.mesh, piece, is_pinned) is some(weakness) {
      loose.push(LoosePiece { number, piece, weakness })
    }
  }

  if not loose.is_empty() { fail TooFewPins { loose } }
}
