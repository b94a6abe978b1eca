// The command: reads the options and the mesh, runs the solver and saves what came of it.
import cli
import io
import ./cloth { Cloth, Fabric }
import ./descent { Descent }
import ./geometry { Vector }
import ./hanging
import ./obj { Decimals }
import ./overflow
import ./pattern
import ./pins { Pinning }
import ./places
import ./report
import ./route
import ./solver { Drape, Limits }

type Positive = F64 where it > 0.0, "must be above 0"
type Fraction = F64 where 0.0 < it < 1.0, "must be between 0 and 1"

// What followed each `--pins`. A field that's just a Text would keep only the last.
type PinLists = List<Text>

// Computes how pinned cloth hangs.
data Options {
  mesh: cli.File,              // the flat cloth, as an OBJ file of triangles, in meters with z up
  pins: PinLists,              // the points that stay in place, counted from 1, as in 1,5,9-12
  places: cli.File?,           // where pins go, as a CSV file of point,x,y,z in meters
  weight: Positive,            // the fabric's weight, in grams per square meter
  stretch: Positive,           // its stretch stiffness, in newtons per meter
  bending: Positive,           // its bending stiffness, in micronewton meters
  out: cli.File,               // the folder for the results
  tolerance: Fraction = 1e-4,  // the net force allowed on a free point, as a fraction of its weight
  max_steps: Size = 20_000,    // give up after this many steps
  decimals: Decimals?,         // round drape.obj's free points to this many decimals, where safe
} where pins.size > 0 or places is not none, "--pins is needed"

Options is cli.Cli {
  mesh as "MESH", pins as "--pins POINTS", places as "--places FILE", out as "--out FOLDER"
}

fn Options.has_places(self) -> Bool { @places is not none }

const exit_settled: u8 = 0
const exit_not_settled: u8 = 1
const exit_refused: u8 = 2
const exit_not_saved: u8 = 3

table Output | file: Str {
  shape      | "drape.obj"
  pulls      | "pins.csv"
  history    | "energy.csv"
  summary    | "summary.txt"
}

fn Output.path(self, folder: Path) -> Path { "{folder}/{@file}" }

// Only `save` writes or removes a file.
claim never uses files except [files.read, io.make_folders, save]

// The solver is only ever given the cloth and the limits that the command line asks for.
claim before solver.solve(start, limits) {
  any cli.read<Options>(_, _, _, _, _) returned options {
    is_as_given(start.cloth, options)
      and start.history.size == 1
      and identical(limits.tolerance, options.tolerance)
      and limits.max_steps == options.max_steps
  }
}

// Why the input was turned down. Any other failure of a run is one to save its results.
data Refusal { message: Text }

// Whether a cloth is the one that the options and their files describe.
spec fn is_as_given(cloth: Cloth, options: Options) -> Bool {
  fabric = Fabric {
    density: options.weight / 1000.0,
    stretch: options.stretch,
    bending: options.bending / 1_000_000.0,
  }

  any io.read(path, _) returned file {
    path == options.mesh.path()
      and obj.parse(file) returns mesh
      and pattern.check(mesh) returns flat
      and pins.parse(options.pins, mesh.points.size) returns is_listed
      and any read_places(_, _) returned placed {
        are_as_placed(placed, options.places, mesh.points.size)
          and Cloth(flat, Pinning(mesh, is_listed, placed), fabric) returns given
          and identical(cloth, given)
      }
  }
}

// Whether these are just the places that the file gives, if there is one.
spec fn are_as_placed(placed: Map<Size, Vector>, file: cli.File?, point_count: Size) -> Bool {
  match file {
    none => placed.size == 0
    some(named) => any io.read(path, _) returned contents {
      path == named.path()
        and places.parse(contents, point_count) returns given
        and identical(placed, given)
    }
  }
}

fn read_places(file: cli.File?, point_count: Size) -> Map<Size, Vector> {
  claim if succeeds { are_as_placed(result, file, point_count) }

  named = file else return Map()
  contents = io.read(named.path())
  places.parse(contents, point_count) catch row {
    fail Refusal { message: row.message(named.text()) }
  }
}

fn read_cloth(options: Options) -> Cloth uses files.read {
  claim if succeeds { is_as_given(result, options) }

  flat = pattern.check(obj.parse(io.read(options.mesh.path())))
  fabric = Fabric {
    density: options.weight / 1e3,
    stretch: options.stretch,
    bending: options.bending / 1e6,
  }

  is_listed = pins.parse(options.pins, flat.mesh.points.size)
  placed = read_places(options.places, flat.mesh.points.size)
  Cloth(flat, Pinning(flat.mesh, is_listed, placed), fabric)
}

// Returns the run at its step 0.
fn read_and_hang(options: Options) -> Descent {
  claim if succeeds {
    is_as_given(result.cloth, options) and result.history.size == 1
  }

  hanging.hang(read_cloth(options)) catch e {
    message = match e {
      io.Error(error) => "{error}"
      obj.BadLine(line) => line.message()
      pattern.Flaw(flaw) => flaw.message()
      pins.BadPin(pin) => pin.message()
      pins.TooFewPins(pieces) => pieces.message()
      overflow.OutOfRange(figures) => figures.message()
      overflow.TooFar(far) => far.message()
      route.Blocked(blocked) => blocked.message()
      Refusal(refusal) => refusal.message
    }

    fail Refusal { message }
  }
}

spec fn has_written(file: Path, text: Str) -> Bool {
  any io.save(path, contents, _) returned _ { path == file and contents == text.bytes }
}

// Whether each of a run's four files has been saved as the options ask, and no other.
spec fn has_saved(drape: Drape, options: Options) -> Bool {
  folder = options.out.path()
  has_written(Output.shape.path(folder), report.shape(drape, options.decimals))
    and has_written(Output.pulls.path(folder), report.pulls(drape))
    and has_written(Output.history.path(folder), report.history(drape))
    and has_written(Output.summary.path(folder), report.summary(drape, options.has_places()))
    and io.save.calls.size == 4
}

// The old summary goes first and the new one comes last, so a summary never vouches for the files
// of another run, even after a crash. The lock keeps two runs from mixing their files.
fn save(drape: Drape, options: Options) {
  claim if succeeds { has_saved(drape, options) }

  folder = options.out.path()
  _lock = io.lock("{folder}/")
  io.remove(Output.summary.path(folder))
  io.save(Output.shape.path(folder), report.shape(drape, options.decimals))
  io.save(Output.pulls.path(folder), report.pulls(drape))
  io.save(Output.history.path(folder), report.history(drape))
  io.save(Output.summary.path(folder), report.summary(drape, options.has_places()))
}

fn refuse_to_replace(folder: Path, input: Path, name: Str) {
  if Output.all.any(output => io.is_same_file(output.path(folder), input)) {
    fail Refusal { message: "the results would replace {name}" }
  }
}

// Makes the folder before the run, so that a mistake in its name doesn't waste the run.
fn prepare_folder(options: Options) {
  folder = options.out.path()
  io.make_folders(folder)
  refuse_to_replace(folder, options.mesh.path(), "the mesh")
  if options.places is some(file) { refuse_to_replace(folder, file.path(), "the places") }
}

// Whether there was just one run, which ended in this way and was saved where the user asked.
spec fn has_finished(options: Options, is_settled: Bool) -> Bool {
  solver.solve.calls.size == 1 and any solver.solve(_, _) returned drape {
    (drape.ending is :settled) == is_settled
      and is_as_given(drape.descent.cloth, options)
      and identical(drape.tolerance, options.tolerance)
      and has_saved(drape, options)
  }
}

fn run(options: Options) -> u8 {
  claim if succeeds {
    (result == 0 or result == 1) and has_finished(options, result == 0)
  }

  // What's printed is the summary of a run that has been saved.
  claim before Console.print(text) {
    any solver.solve(_, _) returned drape {
      has_saved(drape, options) and text == report.summary(drape, options.has_places()).trim_end()
    }
  }

  claim if fails Refusal { .. } { save never called }

  start = read_and_hang(options)
  prepare_folder(options)
  drape = solver.solve(start, Limits { tolerance: options.tolerance, max_steps: options.max_steps })
  save(drape, options)
  Console.print(report.summary(drape, options.has_places()).trim_end())
  if drape.ending is :settled { exit_settled } else { exit_not_settled }
}

// Only the last would be read. A list in Options would catch that, but `--help` would then say that
// the option can be repeated.
fn has_second_places() -> Bool {
  arguments = Env.args()
  options_end = arguments.find_where(word => word == "--") else arguments.size
  arguments[..options_end].count(word => word.cut('=').0 == "--places") > 1
}

fn complain(exit_code: u8, message: Str) -> u8 {
  io.print_error("drape: {message}")
  exit_code
}

fn main() -> u8 {
  // Unless it stops at the options, as for `--help`, it only exits with 0 if the run that was asked
  // for settled and was saved, and with 1 if that was saved but didn't settle.
  claim if result == 0 or result == 1 {
    (any cli.report(_) returned code { code == result })
      or any cli.read<Options>(_, _, _, _, _) returned options {
        has_finished(options, result == 0)
      }
  }

  // A refusal leaves any earlier results alone.
  claim if result == 2 { save never called }

  options = cli.read<Options>("drape") catch e { return cli.report(e) }
  if has_second_places() {
    return cli.report(cli.invalid("drape", "--places was given twice"))
  }

  run(options) catch e {
    match e {
      Refusal(refusal) => complain(exit_refused, refusal.message)
      io.Error(error) => complain(exit_not_saved, "can't save the results: {error}")
    }
  }
}
