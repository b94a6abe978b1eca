// Runs with `--places`.
import server/scenarios { CommandResult, run_command, write_file }
import ../geometry { vector }
import ../mesh { Mesh }
import ../obj
import ../places
import ../swatches
import ./helpers {
  all_saved, cotton, saved, saved_shape, saved_table, square, usual, with_mesh, with_places,
  write_places,
}

// Returns how a sample hangs, having checked what must hold of any.
fn hang_sample(places_file: [u8]) -> Mesh {
  write_file("places.csv", places_file)
  expect run_command(with_places).exit_code == 0
  (hung, history) = (saved_shape(), saved_table(:history))
  for pin, place in places.parse(places_file, hung.points.size) { expect hung.points[pin] == place }
  for step in 1..history.size { expect history[step][1] <= history[step - 1][1] }
  hung
}

const slack_band: [u8] = embed "../samples/slack_band.obj"
const slack_band_ends: [u8] = embed "../samples/slack_band.csv"
const turned_band: [u8] = embed "../samples/turned_band.obj"
const turned_band_ends: [u8] = embed "../samples/turned_band.csv"

test "a band whose ends are placed hangs as a catenary does" with scenarios {
  (band, ends, height, sag, inward_pull) = each(
    (slack_band, slack_band_ends, 0.0, 0.1328, 0.02486),
    (turned_band, turned_band_ends, 2.0, 0.0129, 0.711),
  )

  with_mesh(band.utf8_lossy(), () => {
    points = hang_sample(ends).points
    expect ((points.map(point => height - point.z).max() else 0.0) / sag).is_near(1.0, 0.05)
    near_end = saved_table(:pulls).filter(row => points[(row[0].to_int() else 0) - 1].x == 0.0)
    expect (near_end.sum(row => row[1]) / inward_pull).is_near(1.0, 0.05)
  })
}

// The first 25 points are its top, and the last 25 its hem.
const curtain: [u8] = embed "../../examples/curtain.obj"
const curtain_hooks: [u8] = embed "../../examples/curtain.csv"

test "a gathered curtain hangs in folds, and doesn't just shrink" with scenarios {
  set_time_limit(120s)
  with_mesh(curtain.utf8_lossy(), () => {
    hung = hang_sample(curtain_hooks)
    (top, hem) = (hung.points.first_items(25), hung.points.last_items(25))
    expect hem.all(point => 1.19 <= point.z <= 1.25)
    expect swatches.length_along(top) >= 1.14 and swatches.length_along(hem) >= 1.14
    expect swatches.area(hung) >= 0.95 * 1.2 * 0.8
  })
}

// The last 21 points are its hem.
const skirt: [u8] = embed "../samples/skirt.obj"
const skirt_waist: [u8] = embed "../samples/skirt.csv"

test "a skirt hangs from a waist, with its top corners at one place" with scenarios {
  set_time_limit(120s)
  with_mesh(skirt.utf8_lossy(), () => {
    hung = hang_sample(skirt_waist)
    expect hung.points.last_items(21).all(point => 0.59 <= point.z <= 0.62)
    expect swatches.area(hung) >= 0.95 * 0.8 * 0.4
  })
}

// Returns the greatest stretch that a summary gives, in percent.
fn stretch_in(summary: Str) -> F64 {
  figure = summary.cut_text("greatest stretch: ").1 else panic("there's no such line")
  figure.cut('%').0.to_float() else panic("{figure}")
}

// It lies on the floor, and is held on a wall by its top corners and across its middle.
test "a panel whose places fit its pattern hangs flat" with scenarios {
  set_time_limit(120s)
  (error, most_stretch, most_pull) = each((0.0, 0.445, 0.305), (0.001, 2.0, 1.0))
  middle = List.filled_by(7, at => "{157 + 2 * at},{F64(at) / 10.0},0,{1.4 + error}")
  with_mesh(obj.format(swatches.grid(12, 24, 0.05)), () => {
    write_places("1,{error},0,2\n13,{0.6 - error},0,2\n" + middle.join("\n"))
    run = run_command(with_places)
    expect run.exit_code == 0 and stretch_in(run.stdout) < most_stretch
    expect saved_table(:pulls).all(row => row[4] < most_pull)
    if error == 0.0 {
      expect saved_shape().points.all(point => point.y.abs() < 0.01)
    }
  })
}

test "a panel that's held flat by one hook above a row of pins isn't snarled" with scenarios {
  set_time_limit(120s)
  spacing = each(0.05, 0.049)  // The second leaves it 2% slack.
  row = List.filled_by(9, at => "{82 + at},{F64(at) * spacing},0,{2.0 - 9.0 * spacing}")
  with_mesh(obj.format(swatches.grid(8, 20, 0.05)), () => {
    write_places("5,{4.0 * spacing},0,2\n" + row.join("\n"))
    run = run_command(with_places)
    expect run.exit_code == 0 and stretch_in(run.stdout) < 1.0
    expect saved_table(:pulls).all(pull => pull[4] < 1.0)
  })
}

test "places that are too far apart stretch the cloth, and the summary says so" with scenarios {
  with_mesh("v 0 0 0.7\nv 0.2 0 0.7\nv 0 0.1 0.7\nf 1 2 3\n", () => {
    write_places("1,0,0,0.1\n2,0.21,0,0.1\n3,0,0.1,0.1\n")
    run = run_command(with_places)
    expect run.exit_code == 0 and saved(:summary) == run.stdout
    expect run.stdout == """
      settled after 0 steps: the forces balance
      energy: 0.01617 J
      weight of the cloth: 0.01471 N
      downward pull on the pins: 0.01471 N
      largest net force on a free point: 0 of its weight (tolerance 0.0001)
      greatest stretch: 5.000% in triangle 1

      """
    expect (saved(:shape) else "").contains("\nv 0 0 0.1\nv 0.21 0 0.1\nv 0 0.1 0.1\n")
    pulls = saved_table(:pulls)
    expect (pulls[0][1] + pulls[2][1]).is_near(5.0, 1e-9)
  })
}

test "reads untidy places, and goes by the last of two tolerances" with scenarios {
  with_mesh("v 0 0 0\nv 0.2 0 0\nv 0 0.1 0\nf 1 2 3\n", () => {
    write_file("places.csv", "point, x, y, z\n\n3, 0.9, 0, 2\n,,,\n1, 1, 0, 2\n2, 1, 0.2, 2\n")
    expect run_command("{with_places} --tolerance 0.5 --tolerance 0.01") == CommandResult {
      exit_code: 0,
      stdout: """
        settled after 0 steps: the forces balance
        energy: 0.02942 J
        weight of the cloth: 0.01471 N
        downward pull on the pins: 0.01471 N
        largest net force on a free point: 0 of its weight (tolerance 0.01)
        greatest stretch: none

        """,
    }

    expect (saved(:shape) else "").contains("\nv 1 0 2\nv 1 0.2 2\nv 0.9 0 2\n")
  })
}

test "two triangles that are held at a right angle have the energy of that fold" with scenarios {
  with_mesh("v 0 0 0\nv 0.2 0 0\nv 0.1 0.1 0\nv 0.1 -0.1 0\nf 1 2 3\nf 2 1 4\n", () => {
    write_places("4,0.1,0,-0.1\n")
    expect run_command("{with_places} --pins 1-3 --bending 100") == CommandResult {
      exit_code: 0,
      stdout: """
        settled after 0 steps: the forces balance
        energy: -0.0002903 J
        weight of the cloth: 0.02942 N
        downward pull on the pins: 0.02942 N
        largest net force on a free point: 0 of its weight (tolerance 0.0001)
        greatest stretch: none

        """,
    }

    expect saved_table(:history)[0][4].is_near(0.0002, 1e-15)
  })
}

test "each pin is saved exactly at its place, settled or not" (seed: u16) with scenarios {
  sheet = swatches.moved(swatches.grid(2, 2), p => p + vector(0.3, -7.0, 0.7))
  nudges = swatches.noise(4, seed, 0.01)
  hooks = List.filled_by(4, pin => swatches.grid(2, 2).points[pin] + nudges[pin])
  rows = List.filled_by(4, pin => "{pin + 1},{hooks[pin].x},{hooks[pin].y},{hooks[pin].z}")
  (max_steps, exit_code) = each((0, 1), (1, 1), (2000, 0))
  with_mesh(obj.format(sheet), () => {
    write_places(rows.join("\n"))
    expect run_command("{with_places} --max-steps {max_steps}").exit_code == exit_code
    expect saved_shape().points[..4] == hooks
    expect saved_table(:pulls).map(row => row[0]) == [1.0, 2.0, 3.0, 4.0]

    // By step 0, the cloth has been lowered by about 0.7 m.
    history = saved_table(:history)
    expect (history[0][2] / (0.04 * 0.15 * 9.80665)).is_near(-0.7, 0.1)
    for step in 1..history.size { expect history[step][1] <= history[step - 1][1] }
    if exit_code == 1 { expect history.size == max_steps + 1 }
  })
}

test "placing pins just where they lie gives the drape that --pins gives" with scenarios {
  with_mesh(square.replace("v 0 0 0", "v -0 0 -0"), () => {
    expect run_command(usual).exit_code == 0
    by_pins = all_saved()
    write_places("3,0,0.1,0\n1,0,-0,-0\n2,0.1,0,0\n")
    expect run_command(with_places).exit_code == 0 and all_saved()[..3] == by_pins[..3]
    expect (saved(:shape) else "").contains("\nv 0 0 0\n")
  })
}

test "listed pins stay where they lie, unless they're placed" with scenarios {
  with_mesh(square, () => {
    write_places("3,0,0,-0.1\n")
    expect run_command("{with_places} --pins 1-3").exit_code == 0
    expect (saved(:shape) else "").contains("\nv 0 0 0\nv 0.1 0 0\nv 0 0 -0.1\n")
  })
}

// A way to name one more pin on the command line.
type Naming = listed | placed | placed_with_equals

test "no pin that's named is dropped, whichever options name it" (namings: List<Naming>)
    with scenarios {
  sheet = swatches.grid(3, 3)
  with_mesh(obj.format(sheet), () => {
    var options = "--pins 1-5", named = List.filled_by(5, at => F64(at + 1)), files = 0
    for at, naming in namings.first_items(4) {
      (pin, place) = (at + 6, sheet.points[at + 5])
      write_file("{pin}.csv", "point,x,y,z\n{pin},{place.x},{place.y},{place.z}\n")
      options.add(match naming {
        :listed => " --pins {pin}"
        :placed => " --places {pin}.csv"
        :placed_with_equals => " --places={pin}.csv"
      })

      named.push(F64(pin))
      if naming is not :listed { files += 1 }
    }

    run = run_command("in.obj {options} {cotton} --max-steps 0 --out o")
    if run.exit_code == 2 {
      expect files > 1 and run.stderr.contains("--places") and all_saved().all(file => file is none)
    } else {
      expect saved_table(:pulls).map(row => row[0]) == named
    }
  })
}
