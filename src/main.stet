// The command: reads the options and the mesh, and reports what came of them.
import cli
import io
import ./obj
import ./pattern
import ./pins

// Computes how pinned cloth hangs.
data Options {
  mesh: cli.File,  // the flat cloth, as an OBJ file of triangles, in meters with z up
  pins: Text,      // the points that stay in place, counted from 1, as in 1,5,9-12
}

Options is cli.Cli { mesh as "MESH", pins as "--pins POINTS" }

const exit_refused: u8 = 2

fn report(exit_code: u8, message: Str) -> u8 {
  io.print_error("drape: {message}")
  exit_code
}

fn read_cloth(options: Options) -> pattern.Pattern {
  flat = pattern.check(obj.parse(io.read(options.mesh.path())))
  pins.check(flat, pins.parse(options.pins, flat.mesh.points.size))
  flat
}

fn main() -> u8 {
  options = cli.read<Options>("drape") catch e { return cli.report(e) }
  flat = read_cloth(options) catch e {
    message = match e {
      io.Error(error) => "{error}"
      obj.BadLine(line) => "line {line.number} of the mesh: {line.mistake.message}"
      pattern.Flaw(flaw) => flaw.message()
      pins.BadPin(pin) => pin.message()
      pins.TooFewPins(pieces) => pieces.message()
    }

    return report(exit_refused, message)
  }

  Console.print("{flat.mesh.points.size} points, {flat.mesh.triangles.size} triangles")
  0
}
