// The command: reads the options and the mesh, runs the solver and saves what came of it.
import cli
import io
import ./cloth { Cloth, Fabric }
import ./obj
import ./pattern
import ./pins
import ./report
import ./solver { Drape, Limits }

type Positive = F64 where it > 0.0, "must be above 0"
type Fraction = F64 where 0.0 < it < 1.0, "must be between 0 and 1"

// Computes how pinned cloth hangs.
data Options {
  mesh: cli.File,              // the flat cloth, as an OBJ file of triangles, in meters with z up
  pins: Text,                  // the points that stay in place, counted from 1, as in 1,5,9-12
  weight: Positive,            // the fabric's weight, in grams per square meter
  stretch: Positive,           // its stretch stiffness, in newtons per meter
  bending: Positive,           // its bending stiffness, in micronewton meters
  out: cli.File,               // the folder for the results
  tolerance: Fraction = 1e-4,  // the net force allowed on a free point, as a fraction of its weight
  max_steps: Size = 20_000,    // give up after this many steps
}

Options is cli.Cli {
  mesh as "MESH", pins as "--pins POINTS", out as "--out FOLDER"
}

const exit_settled: u8 = 0
const exit_not_settled: u8 = 1
const exit_refused: u8 = 2
const exit_not_saved: u8 = 3

table Output | file: Str {
  shape      | "drape.obj"
  pulls      | "pins.csv"
  history    | "energy.csv"
  summary    | "summary.txt"
}

fn complain(exit_code: u8, message: Str) -> u8 {
  io.print_error("drape: {message}")
  exit_code
}

fn read_cloth(options: Options) -> Cloth {
  flat = pattern.check(obj.parse(io.read(options.mesh.path())))
  fabric = Fabric {
    density: options.weight / 1e3,
    stretch: options.stretch,
    bending: options.bending / 1e6,
  }

  Cloth(flat, pins.parse(options.pins, flat.mesh.points.size), fabric)
}

// The old summary goes first and the new one comes last, so a summary never vouches for the files
// of another run, even after a crash. The lock keeps two runs from mixing their files.
fn save(folder: Path, drape: Drape) {
  _lock = io.lock("{folder}/")
  io.remove("{folder}/{Output.summary.file}")
  io.save("{folder}/{Output.shape.file}", report.shape(drape))
  io.save("{folder}/{Output.pulls.file}", report.pulls(drape))
  io.save("{folder}/{Output.history.file}", report.history(drape))
  io.save("{folder}/{Output.summary.file}", report.summary(drape))
}

// Makes the folder before the run, so that a mistake in its name doesn't waste the run. Returns
// false if a result would replace the mesh.
fn prepare_folder(folder: Path, mesh: Path) -> Bool {
  io.make_folders(folder)
  not Output.all.any(output => io.is_same_file("{folder}/{output.file}", mesh))
}

fn run(options: Options) -> u8 {
  // Only a run that settles, and is saved, exits with 0.
  claim if result == 0 {
    (solver.solve returned Drape { ending: :settled, .. }) and (save returned _)
  }

  pinned = read_cloth(options) catch e {
    message = match e {
      io.Error(error) => "{error}"
      obj.BadLine(line) => "line {line.number} of the mesh: {line.mistake.message}"
      pattern.Flaw(flaw) => flaw.message()
      pins.BadPin(pin) => pin.message()
      pins.TooFewPins(pieces) => pieces.message()
      cloth.OutOfRange(_) => "the fabric's figures are too large or too small to compute with"
    }

    return complain(exit_refused, message)
  }

  folder = options.out.path()
  is_apart = prepare_folder(folder, options.mesh.path()) catch e {
    return complain(exit_not_saved, "can't save the results: {e}")
  }

  if not is_apart {
    return complain(exit_refused, "the results would replace the mesh")
  }

  limits = Limits { tolerance: options.tolerance, max_steps: options.max_steps }
  drape = solver.solve(pinned, limits)
  save(folder, drape) catch e {
    return complain(exit_not_saved, "can't save the results: {e}")
  }

  Console.print(report.summary(drape).trim_end())
  if drape.ending is :settled { exit_settled } else { exit_not_settled }
}

fn main() -> u8 {
  options = cli.read<Options>("drape") catch e { return cli.report(e) }
  run(options)
}
