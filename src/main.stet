// The command: reads the options and the mesh, and reports what came of them.
import cli
import io
import system
import ./obj
import ./pattern

// Computes how pinned cloth hangs.
data Options {
  mesh: cli.File,  // the flat cloth, as an OBJ file of triangles, in meters with z up
}

Options is cli.Cli { mesh as "MESH" }

const exit_refused: u8 = 2

fn refuse(message: Str) -> u8 {
  io.report(exit_refused, "drape: {system.unquoted_line(message)}")
}

fn main() -> u8 {
  options = cli.read<Options>("drape") catch e { return cli.report(e) }
  flat = pattern.check(obj.parse(io.read(options.mesh.path()))) catch e {
    return match e {
      io.Error(error) => refuse("{error}")
      obj.BadLine(line) => refuse("line {line.number} of the mesh: {line.mistake.message}")
      pattern.Flaw(flaw) => refuse(flaw.message())
    }
  }

  Console.print("{flat.mesh.points.size} points, {flat.mesh.triangles.size} triangles")
  0
}
