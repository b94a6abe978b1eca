// These tests run the real main on a simulated machine.
import server/scenarios { CommandResult, run_command }

const square = "v 0 0 0\nv 0.1 0 0\nv 0 0.1 0\nv 0.1 0.1 0\nf 1 2 3\nf 2 4 3\n"

fn with_mesh(mesh: Str, scene: fn()) {
  scenarios.run(main, autostart: false, files: [("in.obj", mesh)], scene)
}

fn refusal(message: Str) -> CommandResult {
  CommandResult { exit_code: 2, stderr: "drape: {message}\n" }
}

test "reads a mesh" with scenarios {
  with_mesh(square, () => {
    expect run_command("in.obj --pins 1-3") == CommandResult { stdout: "4 points, 2 triangles\n" }
  })
}

test "refuses a mesh that it can't read" with scenarios {
  with_mesh("v 0 0 0\nv 1 2\n", () => {
    expect run_command("x --pins 1-3") == refusal("\"x\": no such file or folder")
    expect run_command("in.obj --pins 1-3")
      == refusal("line 2 of the mesh: a point needs three numbers, as in `v 0.1 0.2 0`")
  })
}

test "refuses an inverted triangle" with scenarios {
  with_mesh(square.replace("f 2 4 3", "f 2 3 4"), () => {
    expect run_command("in.obj --pins 1-3")
      == refusal("triangle 2 is inverted: it faces the opposite way to the rest of its piece")
  })
}

test "identifies each piece that has too few pins" with scenarios {
  with_mesh(square + "v 1 0 0\nv 2 0 0\nv 1 1 0\nf 5 6 7\n", () => {
    expect run_command("in.obj --pins 1") == refusal("""
      too few pins: each piece needs three that aren't in one line
        piece 1 has only one pin, so it could spin about it (triangles 1-2; points 1-4)
        piece 2 has no pins, so it would fall (triangles 3; points 5-7)
      """)
    expect run_command("in.obj --pins 1-8")
      == refusal("--pins: `1-8` isn't a point from 1 to 7, or a range of them such as 1-3")
  })
}
