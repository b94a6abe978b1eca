test "reads places as spreadsheets save them" {
  file = each(
    "point,x,y,z\n3,0.1,-2,1e-3\n1,0,0,2",
    "\u{feff}point,x,y,z\r\n3,0.1,-2,1.00E-03\r\n,,,\r\n1,0,0,2\r\n",
    "point,x,y,z\r3,0.1,-2,0.001\r1,0,0,2\r",
    "\u{feff}\"point\",\"x\",\"y\",\"z\"\n\"3\",\"0.1\",-2,.001\n1,0,0,2\n",
    "\n  \npoint, x, y, z\n\n3, 0.1, -2, 0.001 \n\t\n1, 0, 0, 2\n\n",
  )

  places = parse(file, 3)
  expect places.keys() == [2, 0]
  expect places.values() == [vector(0.1, -2.0, 0.001), vector(0.0, 0.0, 2.0)]
}

test "refuses a wrong header" {
  file =
    each("", "\n\n", "1,0,0,0\n", "point,x,z,y\n", "point,x,y\n", "point,x,y,z,w", "point;x;y;z")
  expect parse(file, 3) fails BadRow { line: 1, mistake: :wrong_header }
  expect parse("\n\nx,y,z\n", 3) fails BadRow { line: 3, mistake: :wrong_header }
}

// Returns what's wrong with a row, which has to be reported at its line, counting blank ones.
fn mistake_in(row: Str) -> Mistake? {
  file = "point,x,y,z\n\n2,0,0,0\n{row}\n3,0,0,0\n".replace("\n", each("\n", "\r\n", "\r"))
  _ = parse(file, 3) catch e {
    expect e.line == 4
    return e.mistake
  }

  none
}

test "refuses a malformed row" {
  row = each("1,0,0", "1,0,0,0,0", "1,0,,0", "1,0,0,2m", "1,\"0,0,0", "1,0\",0,0", "1,\"0,5\",0,0")
  expect mistake_in(row) == :malformed
}

test "refuses a number that isn't finite" {
  expect mistake_in("1,0,{each("nan", "inf", "-Infinity", "1e999")},0") == :malformed
}

test "refuses an unknown point" {
  point = each("0", "4", "-1", "1.5", "", "1-2", "99999999999999999999")
  expect mistake_in("{point},0,0,0") == :unknown_point(3)
}

test "refuses a point that's listed twice, even at the same place" {
  expect mistake_in("2,0,0,0") == :repeated(1)
}
