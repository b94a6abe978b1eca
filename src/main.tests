// These tests run the real main on a simulated machine.
import server/scenarios { CommandResult, run_command }

const square = "v 0 0 0\nv 0.1 0 0\nv 0 0.1 0\nv 0.1 0.1 0\nf 1 2 3\nf 2 4 3\n"

fn with_mesh(mesh: Str, scene: fn()) {
  scenarios.run(main, autostart: false, files: [("in.obj", mesh)], scene)
}

fn refusal(message: Str) -> CommandResult {
  CommandResult { exit_code: 2, stderr: "drape: {message}\n" }
}

test "reads a mesh" with scenarios {
  with_mesh(square, () => {
    expect run_command("in.obj") == CommandResult { stdout: "4 points, 2 triangles\n" }
  })
}

test "refuses a mesh that it can't read" with scenarios {
  with_mesh("v 0 0 0\nv 1 2\n", () => {
    expect run_command("x") == refusal("\"x\": no such file or folder")
    expect run_command("in.obj")
      == refusal("line 2 of the mesh: a point needs three numbers, as in `v 0.1 0.2 0`")
  })
}

test "refuses an inverted triangle" with scenarios {
  with_mesh(square.replace("f 2 4 3", "f 2 3 4"), () => {
    expect run_command("in.obj")
      == refusal("triangle 2 is inverted: it faces the opposite way to the rest of its piece")
  })
}
