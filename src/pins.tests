import ./geometry { vector }
import ./pattern
import ./swatches { beside, grid, moved, tilted }

// Returns the number and the weakness of each piece that's refused.
fn weaknesses(mesh: Mesh, list: Str, placed: Map<Size, Vector> = Map()) -> List<(Size, Weakness)> {
  (flat, pinning) = (pattern.check(mesh), Pinning(mesh, parse([list], mesh.points.size), placed))
  check(flat, pinning) catch e { return e.loose.map(loose => (loose.number, loose.weakness)) }
  []
}

test "reads points and ranges" {
  expect parse(["1, 3-4\n6,3"], 6) == [true, false, true, true, false, true]
  expect parse([""], 1) == [false]

  wrong = each("0", "7", "-1", "3-2", "1-", "1-7", "1-2-3", "x", "1.0", "99999999999999999999")
  expect parse(["1,{wrong}"], 6) fails BadPin { word, .. } and word == wrong
}

test "a list of ranges reads back as the same points" (is_pinned: List<Bool>) {
  var indexes = List<Size>()
  for point in 0..is_pinned.size {
    if is_pinned[point] { indexes.push(point) }
  }

  expect parse([ranges(indexes)], is_pinned.size) == is_pinned
}

test "says what each piece lacks" {
  mesh = beside(grid(2, 2), grid(1, 1))
  expect weaknesses(mesh, "") == [(0, :no_pins), (1, :no_pins)]
  expect weaknesses(mesh, "1-9,10,10,10") == [(1, :one_pin)]
  expect weaknesses(mesh, "1,3,10-12") == [(0, :two_pins)]
  expect weaknesses(mesh, "3,5,7,10-12") == [(0, :in_line)]
  expect weaknesses(mesh, "1-4,10-12") == []
}

test "a row of pins is still a line once its coordinates are rounded" {
  mesh = moved(tilted(grid(3, 3, 0.0123457), 37.0), p => p.map(x => x.round_to(6)))
  expect weaknesses(mesh, "1,6,11,16") == [(0, :in_line)]
}

test "a flap that hangs by one point needs pins of its own" {
  var mesh = grid(1, 1)
  mesh.points.extend([vector(0.2, 0.1, 0.0), vector(0.1, 0.2, 0.0)])
  mesh.triangles.push([3, 4, 5])
  expect weaknesses(mesh, "1-4") == [(1, :one_pin)]
  expect weaknesses(mesh, "1-6") == []
}

// The model works on whole rows and columns, so it has no rounding.
test "a sheet is held just when three of its pins make a triangle" {
  chosen = each(0..512)
  pins = List.filled_by(9, point => point).filter(point => (chosen >> point) % 2 == 1)
  has_triangle = pins.any(a => pins.any(b => pins.any(c => {
    (b % 3 - a % 3) * (c / 3 - a / 3) != (c % 3 - a % 3) * (b / 3 - a / 3)
  })))

  list = pins.map(pin => "{pin + 1}").join(",")
  expect weaknesses(grid(2, 2), list).is_empty() == has_triangle
}

// The sheet's size is 0.5 m. Its first two pins are so close that the line through them is no
// guide.
test "pins are in line unless one is more than 1/10,000 of the piece's size off it" {
  (offset, is_in_line) = each((4.9e-5, true), (5.1e-5, false))
  var sheet = grid(3, 4)
  sheet.points[1] = vector(0.001, offset, 0.0)
  loose = weaknesses(beside(tilted(sheet, each(0.0, 90.0)), grid(1, 1, 3.0)), "1-4,21-23")
  expect loose == if is_in_line { [(0, :in_line)] } else { [] }
}

test "pins are judged where they're held, and not where they lie" {
  sheet = grid(2, 2)
  expect weaknesses(sheet, "1,3", Map.of_pairs([(1, vector(0.1, 0.0, 0.05))])) == []
  expect weaknesses(sheet, "1,3,5", Map.of_pairs([(4, vector(0.1, 0.0, 0.0))])) == [(0, :in_line)]

  one_hook = Map.of([0, 2, 4], point => (Size(point), vector(0.0, 0.0, 2.0)))
  expect weaknesses(sheet, "", one_hook) == [(0, :in_line)]
}
