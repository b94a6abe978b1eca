const three_points = "v 0 0 0\nv 1 0 0\nv 0 1 0\n"

test "reads what modeling programs write" {
  file = "\u{feff}# swatch\r\no cloth\r\nv 0 0 0\r\nv 1 0 0 0.5 0.5 0.5\r\n\r\nv 0 1e0 0 # top\r\n"
    + "vn 0 0 1\r\nf 1/1/1 2//1 -1\r\n"
  expect format(parse(file)) == three_points + "f 1 2 3\n"
}

test "names the line that's wrong" {
  expect parse(each("v 1 2", "v 1 2 x", "v 1 2 nan", "v 1 2 1e999")) fails BadLine {
    number: 1,
    mistake: :bad_point,
  }

  expect parse(three_points + each("f 1 2", "f 1 2 3 1")) fails BadLine {
    number: 4,
    mistake: :not_a_triangle,
  }

  expect parse("\nl 1 2") fails BadLine { number: 2, mistake: :unknown_keyword }
}

test "refuses a corner that isn't a point" {
  corner = each("0", "4", "-4", "x", "1.0", "-9223372036854775808")
  expect parse(three_points + "f 1 2 {corner}") fails BadLine { number: 4, mistake: :unknown_point }
}

test "any finite point reads back exactly" (x: F64, y: F64, z: F64) {
  mesh = Mesh { points: [vector(x, y, z)], triangles: [[0, 0, 0]] }
  if mesh.points[0].is_finite() {
    expect parse(format(mesh)) == mesh
  } else {
    expect parse(format(mesh)) fails BadLine { number: 1, mistake: :bad_point }
  }
}

test rounded {
  0.23456789, 3 => "0.235"
  0.19962, 3    => "0.2"
  -0.1236, 3    => "-0.124"
  9.9996, 3     => "10"
  200.0, 1      => "200"
  1e-12, 12     => "0.000000000001"
  1e22, 12      => "10000000000000000000000"
  -0.0004, 3    => "0"
  -0.0, 3       => "0"
  -5e-324, 12   => "0"
}

test "an exact tie goes away from zero" {
  expect rounded(0.125, 2) == "0.13" and rounded(-0.125, 2) == "-0.13" and rounded(0.25, 1) == "0.3"
  expect rounded(1.0 / 8192.0, 12) == "0.000122070313"

  // As floats, these fall just short of a tie.
  expect rounded(0.15, 1) == "0.1" and rounded(-2.675, 2) == "-2.67"
}

// Whole numbers can round a fraction of this kind exactly.
test "rounds as whole numbers do" (numerator: i16, decimals: Decimals) {
  denominator = 2.pow(each(0..=16))
  units = (2 * Int(numerator).abs() * 10.pow(decimals) + denominator) / (2 * denominator)
  (whole, fraction) = rounded(F64(numerator) / F64(denominator), decimals).cut('.')
  digits = fraction else ""
  expect digits.size <= decimals and not digits.ends_with("0") and fraction != ""
  expect whole.starts_with("-") == (numerator < 0 and units > 0)
  expect "{whole.trim_prefix("-")}{digits.pad_end(decimals, '0')}".to_int() == units
}

test "rounds just the points that it's told to" {
  mesh = parse("v 0.126 -0 1e-7\nv 0.126 -0 1e-7\nv 1 2 3\nf 3 1 2\n")
  expect format_rounded(mesh, 2, [true, false, true])
    == "v 0.13 0 0\nv 0.126 0 0.0000001\nv 1 2 3\nf 3 1 2\n"
}

test "a point that isn't rounded reads back exactly" (x: F64, y: F64, z: F64, decimals: Decimals) {
  mesh = Mesh { points: [vector(x, y, z)], triangles: [[0, 0, 0]] }
  if mesh.points[0].is_finite() {
    expect parse(format_rounded(mesh, decimals, [false])) == mesh
  }
}
