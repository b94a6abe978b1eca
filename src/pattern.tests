import ./geometry { vector }
import ./swatches { beside, grid, moved, tilted }

test "accepts flat cloth in any plane, with its coordinates rounded" {
  mesh = moved(tilted(grid(3, 2), each(0.0, 37.0, 90.0, 180.0)), p => p.map(x => x.round_to(6)))
  expect check(mesh).pieces.size == 1
}

test "each piece may face its own way" {
  expect check(beside(grid(1, 1), tilted(grid(1, 1), 180.0))).pieces == [
    Piece { triangles: [0, 1], points: [0, 1, 2, 3] },
    Piece { triangles: [2, 3], points: [4, 5, 6, 7] },
  ]
}

test "triangles that only share a point are separate pieces" {
  var mesh = grid(1, 1)
  mesh.points.extend([vector(0.2, 0.1, 0.0), vector(0.1, 0.2, 0.0)])
  mesh.triangles.push([3, 4, 5])
  expect check(mesh).pieces.map(piece => piece.points) == [[0, 1, 2, 3], [3, 4, 5]]
}

test "names the triangle whose corners are in the wrong order" {
  var mesh = grid(2, 2)
  flipped = each(0..8)
  mesh.triangles[flipped].swap(0, 1)
  expect check(mesh) fails :inside_out(triangle) and triangle == flipped
}

test "refuses a triangle whose corner has crossed the opposite side" {
  var mesh = grid(2, 2)
  mesh.points[0] = vector(0.08, 0.08, 0.0)
  expect check(mesh) fails :inside_out(0)
}

test "refuses a collapsed triangle" {
  var mesh = grid(2, 2)
  mesh.points[0] = each(vector(0.05, 0.05, 0.0), vector(0.05, 0.049999, 0.0), vector(0.1, 0.0, 0.0))
  expect check(mesh) fails :collapsed(0)

  mesh = grid(1, 1)
  mesh.triangles.push(each([0, 1, 1], [2, 2, 2]))
  expect check(mesh) fails :collapsed(2)
}

test "refuses what isn't a flat sheet" {
  expect check(Mesh { points: [], triangles: [] }) fails :no_triangles
  expect check(grid(1, 1, each(1e200, 1e-100))) fails :out_of_range(0)

  var bent = beside(grid(1, 1), grid(2, 2))
  bent.points[8].z = 0.001
  expect check(bent) fails :not_flat(2)

  var doubled = grid(1, 1)
  doubled.triangles.push(doubled.triangles[1])
  expect check(doubled) fails :overlap(1, 2)

  var stray = grid(1, 1)
  stray.points.push(vector(1.0, 1.0, 0.0))
  expect check(stray) fails :loose_point(4)
}

// The sheet measures 0.3 by 0.4 m, so its size is 0.5 m.
test "a piece is flat only if no point is more than 1/10,000 of its size out of plane" {
  (height, is_flat) = each((4.9e-5, true), (5.1e-5, false), (-4.9e-5, true), (-5.1e-5, false))
  var sheet = grid(3, 4)
  sheet.points[each(5, 14)].z = height

  // A large piece beside it doesn't make the limit any looser.
  mesh = beside(grid(1, 1, 3.0), tilted(sheet, each(0.0, 90.0)))
  if is_flat { expect check(mesh) succeeds } else { expect check(mesh) fails :not_flat(2) }
}

test "a triangle has collapsed if its height is at most 1/10,000 of its longest side" {
  (height, is_whole) = each((2.02e-4, true), (1.98e-4, false))
  points = [vector(0.0, 0.0, 0.0), vector(2.0, 0.0, 0.0), vector(0.5, 0.0, height)]
  mesh = Mesh { points: copy points[..], triangles: [each([0, 1, 2], [1, 2, 0], [2, 0, 1])] }
  if is_whole { expect check(mesh) succeeds } else { expect check(mesh) fails :collapsed(0) }
}

test "refuses a size just beyond what a float can measure, and accepts one just within it" {
  expect check(grid(1, 1, each(1e69, 1e-69))) succeeds
  expect check(grid(1, 1, each(1e71, 1e-71))) fails :out_of_range(0)
}

test "a message counts points and triangles from 1" {
  expect Flaw.loose_point(4).message() == "point 5 isn't part of any triangle"
  expect Flaw.out_of_range(0).message() == "triangle 1 is too large or too small to compute with"
  expect Flaw.collapsed(0).message() == "triangle 1 is inverted: it has collapsed"
  expect Flaw.not_flat(2).message() == "the piece that has triangle 3 isn't flat"
  expect Flaw.overlap(1, 2).message() == "triangles 2 and 3 overlap"
}
