// Helpers that run the real main on a simulated machine, and read back what it saved.
import server/scenarios { CommandResult, read_file, run_command, write_file }
import ../main
import ../mesh { Mesh }
import ../obj
import ../swatches

pub const square = "v 0 0 0\nv 0.1 0 0\nv 0 0.1 0\nv 0.1 0.1 0\nf 1 2 3\nf 2 4 3\n"
pub const cotton = "--weight 150 --stretch 2000 --bending 10"
pub const usual = "in.obj --pins 1-3 {cotton} --out o"
pub const with_places = "in.obj --places places.csv {cotton} --out o"

pub fn with_mesh(mesh: Str, scene: fn()) { main.with_file("in.obj", mesh, scene) }

pub fn write_places(rows: Str) { write_file("places.csv", "point,x,y,z\n{rows}") }

// The files that README.md says a run saves.
pub table Output | file: Str {
  shape          | "drape.obj"
  pulls          | "pins.csv"
  history        | "energy.csv"
  summary        | "summary.txt"
}

pub fn saved(output: Output) -> Text? { read_file("o/{output.file}") }

pub fn all_saved() -> List<Text?> { Output.all.map(output => saved(output)) }

pub fn saved_shape() -> Mesh { obj.parse(saved(:shape) else panic("it wasn't saved")) }

pub fn saved_table(output: Output) -> List<List<F64>> {
  swatches.table_of(saved(output) else panic("it wasn't saved"))
}

pub fn expect_refusal(arguments: Str, message: Str) {
  expect run_command(arguments) == CommandResult { exit_code: 2, stderr: "drape: {message}\n" }
  expect all_saved().all(file => file is none)
}
