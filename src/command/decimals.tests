// Runs with `--decimals`.
import server/scenarios { CommandResult, run_command, write_file }
import ../geometry { vector }
import ../obj { Decimals }
import ../swatches
import ./helpers {
  all_saved, cotton, saved, saved_shape, saved_table, square, usual, with_mesh, with_places,
  write_places,
}

const five_points = "v 0 0 0\nv 0.2 0 0\nv 0 0.2 0\nv 0.23456789 0.19962 0\nv -0.0004 -0.1236 0\n"
  + "f 1 2 3\nf 2 4 3\nf 1 5 2\n"

test "--decimals rounds the shape of a run that doesn't settle" with scenarios {
  (decimals, free_points) =
    each((3, "v 0.235 0.2 0\nv 0 -0.124 0"), (12, "v 0.23456789 0.19962 0\nv -0.0004 -0.1236 0"))

  with_mesh(five_points, () => {
    expect run_command("{usual} --max-steps 0 --decimals {decimals}") == CommandResult {
      exit_code: 1,
      stdout: """
        unfinished after 0 steps: the cloth was still moving, so raise --max-steps
        energy: 0 J
        weight of the cloth: 0.08205 N
        downward pull on the pins: 0.06451 N
        largest net force on a free point: 1.000 of its weight (tolerance 0.0001)

        """,
    }

    expect saved(:shape) == """
      # unfinished after 0 steps: the cloth was still moving, so raise --max-steps
      v 0 0 0
      v 0.2 0 0
      v 0 0.2 0
      {free_points}
      f 1 2 3
      f 2 4 3
      f 1 5 2

      """
  })
}

// Returns the lines of the shape that's saved with `--decimals`, having checked that only its
// coordinates differ from those of the same run without it.
fn run_rounded(arguments: Str, decimals: Decimals) -> List<Text> {
  plain = run_command(arguments)
  (files, computed) = (all_saved(), saved_shape())
  expect run_command("{arguments} --decimals {decimals}") == plain
  expect all_saved()[1..] == files[1..] and saved_shape().triangles == computed.triangles

  text = saved(:shape) else ""
  expect text.lines()[0] == (files[0] else "").lines()[0]
  for at, point in saved_shape().points {
    // The last term is for reading the decimals as floats.
    (error, limit) = (point - computed.points[at], 0.5 / 10.0.powi(decimals) + 1e-15)
    expect error.x.abs() <= limit and error.y.abs() <= limit and error.z.abs() <= limit
  }

  text.lines().map(line => "{line}")
}

const band_across: [u8] = embed "../samples/band_across.obj"
const slack_band: [u8] = embed "../samples/slack_band.obj"
const slack_band_ends: [u8] = embed "../samples/slack_band.csv"

test "--decimals rounds a settled band, and changes nothing else" with scenarios {
  // The sample's columns are 1/28 m apart, to six decimals. This has them to nine.
  taut = swatches.moved(obj.parse(band_across), p => {
    vector(((p.x * 28.0).round() / 28.0).round_to(9), p.y, p.z)
  })

  (band, pinning, decimals, lowest) = each(
    (taut, "--pins 1-6,92-97", 6, -0.01298),
    (obj.parse(slack_band), "--places places.csv", 4, -0.1329),
  )

  with_mesh(obj.format(band), () => {
    write_file("places.csv", slack_band_ends)
    lines = run_rounded("in.obj {pinning} {cotton} --out o", decimals)
    expect lines[0] == "# settled after {saved_table(:history).size - 1} steps: the forces balance"
    expect ((saved_shape().points.map(point => point.z).min() else 0.0) / lowest).is_near(1.0, 0.01)
    expect lines.all(line => line.words().all(word => (word.cut('.').1 else "").size <= decimals))
  })
}

test "--decimals leaves each pin exactly at its place, however the run ends" with scenarios {
  ending = each("--max-steps 2000", "--max-steps 1", "--tolerance 1e-30")
  with_mesh(square.replace("v 0.1 0 0", "v 0.1004 0 0"), () => {
    write_places("3,-1e-7,0.09987654321012344,-0\n")
    lines = run_rounded("{with_places} --pins 1-2 {ending}", 3)
    expect lines[1..4] == ["v 0 0 0", "v 0.1004 0 0", "v -0.0000001 0.09987654321012344 0"]
    expect lines[4].words().all(word => (word.cut('.').1 else "").size <= 3)
  })
}

test "--decimals doesn't collapse a mesh that's finer than its last decimal" with scenarios {
  with_mesh(obj.format(swatches.grid(4, 4, 0.004)), () => {
    arguments = "in.obj --pins 1-10 {cotton} --out o"
    expect run_command(arguments).exit_code == 0
    computed = saved_shape()
    _ = run_rounded(arguments, each(1, 2))
    shape = saved_shape()
    for triangle in 0..shape.triangles.size {
      face = computed.area_vector(triangle)
      expect shape.area_vector(triangle).dot(face) / face.length() > 1e-3 * 8e-6
    }
  })
}

test "refuses --decimals that aren't a whole number from 1 to 12" with scenarios {
  with_mesh(five_points, () => {
    run = run_command("{usual} --decimals {each("0", "13", "2.5", "-1", "x", "")}")
    expect run.exit_code == 2 and run.stdout == "" and run.stderr.contains("--decimals")
    expect all_saved().all(file => file is none)
    expect run_command("--help").stdout.contains("--decimals N")
  })
}
