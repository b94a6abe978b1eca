// The input that the command turns down, and what it says.
import server/scenarios { read_file, run_command, write_file }
import ../geometry { vector }
import ../main
import ../obj
import ../swatches
import ./helpers {
  Output, cotton, expect_refusal, square, usual, with_mesh, with_places, write_places,
}

test "refuses a mesh that it can't read" with scenarios {
  with_mesh("v 0 0 0\nv 1 2\n", () => {
    expect_refusal(usual.replace("in.obj", "x"), "\"x\": no such file or folder")
    expect_refusal(usual, "line 2 of the mesh: a point needs three numbers, as in `v 0.1 0.2 0`")
  })
}

test "refuses an inverted triangle" with scenarios {
  with_mesh(square.replace("f 2 4 3", "f 2 3 4"), () => {
    expect_refusal(
      usual,
      "triangle 2 is inverted: it faces the opposite way to the rest of its piece",
    )
  })
}

test "names the triangle that's inside out, even if it comes first" with scenarios {
  points = "v 0 0 0\nv 0.1 0 0\nv 0 0.1 0\nv 0.1 0.1 0\nv 0.2 0 0\n"
  with_mesh(points + "f 1 3 2\nf 2 4 3\nf 2 5 4\n", () => {
    expect_refusal(
      usual,
      "triangle 1 is inverted: it faces the opposite way to the rest of its piece",
    )
  })
}

test "identifies each piece that has too few pins" with scenarios {
  with_mesh(square + "v 1 0 0\nv 2 0 0\nv 1 1 0\nf 5 6 7\n", () => {
    expect_refusal(usual.replace("1-3", "1"), """
      too few pins: each piece needs three that aren't in one line
        piece 1 has only one pin, so it could spin about it (triangles 1-2; points 1-4)
        piece 2 has no pins, so it would fall (triangles 3; points 5-7)
      """)
    expect_refusal(
      usual.replace("1-3", "1-8"),
      "--pins: `1-8` isn't a point from 1 to 7, or a range of them such as 1-3",
    )
  })
}

test "refuses a curtain that hangs from one level row of pins" with scenarios {
  with_mesh(obj.format(swatches.moved(swatches.grid(3, 1), p => vector(p.x, 0.0, -p.y))), () => {
    expect_refusal(usual.replace("1-3", "1-4"), """
      too few pins: each piece needs three that aren't in one line
        piece 1 has all its pins in one line, so it could spin about that line (triangles 1-6; points 1-8)
      """)
  })
}

test "cloth that meets at a single point is two pieces" with scenarios {
  points = "v 0 0 0\nv 0.1 0 0\nv 0.1 0.1 0\nv 0.2 0.1 0\nv 0.2 0.2 0\n"
  with_mesh(points + "f 1 2 3\nf 3 4 5\n", () => {
    expect_refusal(usual, """
      too few pins: each piece needs three that aren't in one line
        piece 2 has only one pin, so it could spin about it (triangles 2; points 3-5)
      """)
  })
}

test "identifies pieces whose points and triangles are mixed up in the file" with scenarios {
  points = "v 0 0 0\nv 5 0 0\nv 1 0 0\nv 6 0 0\nv 2 0 0\nv 5 1 0\nv 1 1 0\n"
  with_mesh(points + "f 1 3 7\nf 2 4 6\nf 3 5 7\n", () => {
    expect_refusal(usual.replace("1-3", "1-5"), """
      too few pins: each piece needs three that aren't in one line
        piece 1 has all its pins in one line, so it could spin about that line (triangles 1,3; points 1,3,5,7)
        piece 2 has only two pins, so it could spin about the line between them (triangles 2; points 2,4,6)
      """)
  })
}

test "refuses figures that no fabric has" with scenarios {
  with_mesh(square, () => {
    for wrong in ["0", "-1", "nan", "inf"] {
      expect run_command(usual.replace("150", wrong)).exit_code == 2
      expect run_command(usual.replace("2000", wrong)).exit_code == 2
      expect run_command(usual.replace("10", wrong)).exit_code == 2
      expect run_command("{usual} --tolerance {wrong}").exit_code == 2
    }

    expect run_command("{usual} --tolerance 1").exit_code == 2
    expect_refusal(
      usual.replace("150", "1e-320"),
      "the fabric's figures are too large or too small to compute with",
    )
  })
}

test "refuses a cloth whose weight overflows, though each point's fits" with scenarios {
  with_mesh(square.replace("0.1", "15"), () => {
    expect_refusal(
      usual.replace("1-3", "1-4").replace("150", "1e308"),
      "the fabric's figures are too large or too small to compute with",
    )
  })
}

test "refuses a stretch stiffness that overflows across a thin triangle" with scenarios {
  with_mesh(square.replace("0.1 0\n", "0.001 0\n"), () => {
    expect_refusal(
      usual.replace("2000", "1e308"),
      "the fabric's figures are too large or too small to compute with",
    )
  })
}

test "doesn't replace the mesh, or hide that it couldn't save" with scenarios {
  with_mesh(square, () => {
    name: Text = each("drape.obj", "pins.csv", "energy.csv", "summary.txt")
    write_file(name, square)
    expect_refusal("{name} --pins 1-3 {cotton} --out .", "the results would replace the mesh")
    expect read_file(name) == square

    run = run_command("in.obj --pins 1-3 {cotton} --out {name}")
    expect run.exit_code == 3 and run.stdout == "" and run.stderr.contains("can't save")
    expect read_file(name) == square
  })
}

test "doesn't replace a mesh that's in another folder with the results" with scenarios {
  main.with_file("result/drape.obj", square, () => {
    expect_refusal(
      "result/drape.obj --pins 1-3 {cotton} --out result",
      "the results would replace the mesh",
    )
    expect read_file("result/drape.obj") == square
  })
}

test "refuses a second --places" with scenarios {
  with_mesh(obj.format(swatches.grid(2, 2)), () => {
    write_file("left.csv", "point,x,y,z\n1,0,0,1\n4,0,0.1,1\n7,0,0.2,1\n")
    write_file("right.csv", "point,x,y,z\n3,0.2,0,1\n8,0.1,0.2,1\n9,0.2,0.2,1\n")
    expect_refusal(
      "in.obj --places left.csv --places right.csv {cotton} --out o",
      "--places was given twice (see --help)",
    )
  })
}

test "needs pins or places" with scenarios {
  with_mesh(
    square,
    () => expect_refusal("in.obj {cotton} --out o", "--pins is needed (see --help)"),
  )
}

test "hooks on a straight rail are too few, until one returns to the wall" with scenarios {
  with_mesh(obj.format(swatches.grid(3, 2)), () => {
    write_places("1,0,0,2\n6,0.08,0,2\n4,0.2,0,2\n")
    expect_refusal(with_places, """
      too few pins: each piece needs three that aren't in one line
        piece 1 has all its pins in one line, so it could spin about that line (triangles 1-12; points 1-12)
      """)

    write_places("1,0,0,2\n2,0.08,0,2\n3,0.16,0,2\n4,0.16,0.08,2\n")
    expect run_command(with_places).exit_code == 0
  })
}

// A square with a fifth point in its middle.
const quincunx =
  "v 0 0 0\nv 0.2 0 0\nv 0.2 0.2 0\nv 0 0.2 0\nv 0.1 0.1 0\nf 1 2 5\nf 2 3 5\nf 3 4 5\nf 4 1 5\n"

test "refuses a middle point that's placed outside the four around it" with scenarios {
  with_mesh(quincunx, () => {
    write_places("5,0.3,0.1,0\n")
    expect_refusal(
      "{with_places} --pins 1-4",
      "found no way to bring the pins to their places without inverting triangle 2",
    )
  })
}

test "refuses places that it can't read" with scenarios {
  with_mesh(quincunx, () => {
    expect_refusal(with_places, "\"places.csv\": no such file or folder")
    write_places("1,0,0,1\n2,0.2,0,1\n3,0.2,0.2,1\n2,0.2,0,1\n")
    expect_refusal(with_places, "line 5 of places.csv: point 2 is listed twice")
  })
}

test "refuses places that floats can't cope with" with scenarios {
  with_mesh(square, () => {
    write_places("1,0,0,0\n2,{each("1e15", "-1.7e308")},0,0\n3,0,0.1,0\n")
    expect_refusal(with_places, "point 2 is placed too far from the pattern to compute with")

    write_places("1,0,0,1e6\n2,0.1,0,1e6\n3,0,0.1,1e6\n")
    expect_refusal(
      with_places.replace("150", "1e308"),
      "the fabric's figures are too large or too small to compute with",
    )
  })
}

test "doesn't replace the places" with scenarios {
  with_mesh(square, () => {
    (name, file) = (each(Output.all).file, "point,x,y,z\n1,0,0,0\n")
    write_file(name, file)
    expect_refusal(
      "in.obj --pins 1-3 --places {name} {cotton} --out .",
      "the results would replace the places",
    )
    expect read_file(name) == file
  })
}
