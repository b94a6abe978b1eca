const three_points = "v 0 0 0\nv 1 0 0\nv 0 1 0\n"

test "reads what modeling programs write" {
  file = "\u{feff}# swatch\r\no cloth\r\nv 0 0 0\r\nv 1 0 0 0.5 0.5 0.5\r\n\r\nv 0 1e0 0 # top\r\n"
    + "vn 0 0 1\r\nf 1/1/1 2//1 -1\r\n"
  expect format(parse(file)) == three_points + "f 1 2 3\n"
}

test "names the line that's wrong" {
  expect parse(each("v 1 2", "v 1 2 x", "v 1 2 nan", "v 1 2 1e999")) fails BadLine {
    number: 1,
    mistake: :bad_point,
  }

  expect parse(three_points + each("f 1 2", "f 1 2 3 1")) fails BadLine {
    number: 4,
    mistake: :not_a_triangle,
  }

  expect parse("\nl 1 2") fails BadLine { number: 2, mistake: :unknown_keyword }
}

test "refuses a corner that isn't a point" {
  corner = each("0", "4", "-4", "x", "1.0", "-9223372036854775808")
  expect parse(three_points + "f 1 2 {corner}") fails BadLine { number: 4, mistake: :unknown_point }
}

test "any finite point reads back exactly" (x: F64, y: F64, z: F64) {
  mesh = Mesh { points: [vector(x, y, z)], triangles: [[0, 0, 0]] }
  if mesh.points[0].is_finite() {
    expect parse(format(mesh)) == mesh
  } else {
    expect parse(format(mesh)) fails BadLine { number: 1, mistake: :bad_point }
  }
}
