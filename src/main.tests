// These tests run the real main on a simulated machine.
import server/scenarios { CommandResult, check_concurrent, read_file, run_command, write_file }
import ./geometry { vector }
import ./mesh { Mesh }
import ./swatches

const square = "v 0 0 0\nv 0.1 0 0\nv 0 0.1 0\nv 0.1 0.1 0\nf 1 2 3\nf 2 4 3\n"
const cotton = "--weight 150 --stretch 2000 --bending 10"
const usual = "in.obj --pins 1-3 {cotton} --out o"

fn with_mesh(mesh: Str, scene: fn()) {
  scenarios.run(main, autostart: false, files: [("in.obj", mesh)], scene)
}

fn expect_refusal(arguments: Str, message: Str) {
  expect run_command(arguments) == CommandResult { exit_code: 2, stderr: "drape: {message}\n" }
  expect Output.all.all(output => saved(output) is none)
}

fn saved(output: Output) -> Text? { read_file("o/{output.file}") }

fn saved_table(output: Output) -> List<List<F64>> {
  swatches.table_of(saved(output) else panic("it wasn't saved"))
}

test "saves the shape, the pulls and the history of a run that settles" with scenarios {
  with_mesh(square, () => {
    run = run_command(usual)
    expect run.exit_code == 0 and run.stderr == "" and saved(:summary) == run.stdout
    expect run.stdout.starts_with("settled after ") and run.stdout.ends_with("(tolerance 0.0001)\n")
    expect run.stdout.contains("cloth: 0.01471 N\ndownward pull on the pins: 0.01471 N\n")

    shape = saved(:shape) else ""
    expect shape.starts_with("# settled") and shape.ends_with("\nf 1 2 3\nf 2 4 3\n")
    points = obj.parse(shape).points
    expect points[..3] == obj.parse(square).points[..3]
    expect -0.0708 < points[3].z < -0.06

    pulls = saved_table(:pulls)
    expect pulls.map(row => row[0]) == [1.0, 2.0, 3.0]
    expect pulls.sum(row => row[3]).is_near(-0.01 * 0.15 * 9.80665, 1e-6)

    // The free point carries a sixth of the weight.
    history = saved_table(:history)
    expect history[0] == [0.0, 0.0, 0.0, 0.0, 0.0]
    for step in 1..history.size { expect history[step][1] <= history[step - 1][1] }
    expect history[history.size - 1][2].is_near(points[3].z * 0.01 * 0.15 * 9.80665 / 6.0, 1e-12)
  })
}

test "reads a modeling program's export, and saves just its points and triangles" with scenarios {
  exported = "# exported\r\nmtllib cloth.mtl\r\no panel\r\n"
    + "v 0 0 0 1 0 0\r\nv 0.3 0 0 1 0 0\r\nv 0 0.2 0 1 0 0\r\nv 0.3 0.2 0 1 0 0\r\n"
    + "vt 0 0\r\nvn 0 0 1\r\nusemtl red\r\ns off\r\nf 1/1/1 2/1/1 3/1/1\r\nf -3//1 -1//1 -2//1\r\n"

  with_mesh(exported, () => {
    expect run_command(usual.replace("1-3", "1-4").replace("150", "200")) == CommandResult {
      exit_code: 0,
      stdout: """
        settled after 0 steps: the forces balance
        energy: 0 J
        weight of the cloth: 0.1177 N
        downward pull on the pins: 0.1177 N
        largest net force on a free point: 0 of its weight (tolerance 0.0001)

        """,
    }

    expect saved(:shape)
      == "# settled after 0 steps: the forces balance\n"
        + "v 0 0 0\nv 0.3 0 0\nv 0 0.2 0\nv 0.3 0.2 0\nf 1 2 3\nf 2 4 3\n"
  })
}

// Level bands of 0.5 by 0.2 m, named for the way that their edges run.
const band_across: [u8] = embed "samples/band_across.obj"
const band_along: [u8] = embed "samples/band_along.obj"
const band_uneven: [u8] = embed "samples/band_uneven.obj"
const band_uneven_fine: [u8] = embed "samples/band_uneven_fine.obj"

// The sags and the pulls are those of an elastic catenary.
test "a band that's pinned at both ends sags and pulls as it should" with scenarios {
  (file, fabric, sag, inward_pull) = each(
    (band_across, cotton, 0.0129, 0.711),
    (band_uneven, cotton, 0.0129, 0.711),
    (band_along, cotton, 0.0129, 0.711),
    (band_uneven_fine, "--weight 250 --stretch 200 --bending 3", 0.0331, 0.460),
  )

  flat = obj.parse(file)
  ends = swatches.points_where(flat, p => p.x == 0.0 or p.x == 0.5)
  with_mesh(file.utf8_lossy(), () => {
    expect run_command("in.obj --pins {ends} {fabric} --out o").exit_code == 0
    lowest = obj.parse(saved(:shape) else "").points.map(point => point.z).min() else 0.0
    expect (-lowest / sag).is_near(1.0, 0.05)

    pins = flat.points.filter(p => p.x == 0.0 or p.x == 0.5)
    var pull = 0.0
    for at, row in saved_table(:pulls) {
      if pins[at].x == 0.0 { pull += row[1] }
    }

    expect (pull / inward_pull).is_near(1.0, 0.05)
  })
}

// It's 0.5 m long and upright, and its first 13 points are its top two rows.
const strip_across: [u8] = embed "samples/strip_across.obj"

test "a hanging strip whose edges run across it lengthens as a rod does" with scenarios {
  with_mesh(strip_across.utf8_lossy(), () => {
    expect run_command("in.obj --pins 1-13 {cotton} --out o").exit_code == 0
    hung = obj.parse(saved(:shape) else "").points
    var drops = List<F64>()
    for point, place in obj.parse(strip_across).points {
      if place.z == -0.5 { drops.push(place.z - hung[point].z) }
    }

    expect (drops.sum() / F64(drops.size) / 0.0857e-3).is_near(1.0, 0.1)
  })
}

test "a second --pins adds to the first" with scenarios {
  with_mesh(square, () => {
    expect run_command("in.obj --pins 4 --pins 1-3 {cotton} --out o").exit_code == 0
    expect obj.parse(saved(:shape) else "") == obj.parse(square)
  })
}

test "cloth that's pinned everywhere has no energy, and its pins carry its weight" with scenarios {
  with_mesh("v 0 0 0\nv 0.2 0 0\nv 0 0.1 0\nv 0.2 0.1 0\nf 1 2 3\nf 2 4 3\n", () => {
    expect run_command("in.obj --pins 1-2 --pins 3-4 {cotton} --out o") == CommandResult {
      exit_code: 0,
      stdout: """
        settled after 0 steps: the forces balance
        energy: 0 J
        weight of the cloth: 0.02942 N
        downward pull on the pins: 0.02942 N
        largest net force on a free point: 0 of its weight (tolerance 0.0001)

        """,
    }
  })
}

// One to three points of a sheet, and what comes before them on the command line.
data Mention { first: Point, more: Extra, starts_option: Bool }
type Point = Int where 1 <= it <= 14
type Extra = Int where 0 <= it <= 2

test "the pins are just the points that are named, however they're listed" (mentions: List<Mention>)
    with scenarios {
  var list = "--pins 1,2,5", named = Set.of([1, 2, 5])
  for Mention { first, more, starts_option } in mentions {
    list.add(if starts_option { " --pins " } else { "," })
    list.add(if more == 0 { "{first}" } else { "{first}-{first + more}" })
    for point in first..=first + more { named.add(point) }
  }

  with_mesh(obj.format(swatches.grid(3, 3)), () => {
    expect run_command("in.obj {list} {cotton} --max-steps 1 --out o").stderr == ""
    expect saved_table(:pulls).map(row => row[0]) == named.keys().sorted().map(point => F64(point))
  })
}

test "the pulls add up to the weight, however loose the tolerance" with scenarios {
  with_mesh(square.replace("0.1", "1"), () => {
    run = run_command("{usual} --tolerance 0.999")
    expect run.exit_code == 0
    expect run.stdout.contains("cloth: 1.471 N\ndownward pull on the pins: 1.471 N\n")

    (pulls, weight) = (saved_table(:pulls), 0.15 * 9.80665)
    sideways = pulls.sum(row => row[1]).hypot(pulls.sum(row => row[2]))
    expect sideways.hypot(pulls.sum(row => row[3]) + weight) <= 1e-4 * weight
  })
}

test "a run that doesn't settle says so everywhere" with scenarios {
  (option, verdict) = each(("--max-steps 2", "unfinished"), ("--tolerance 1e-30", "stalled"))
  with_mesh(square, () => {
    expect run_command(usual).exit_code == 0
    run = run_command("{usual} {option}")
    expect run.exit_code == 1 and run.stdout.starts_with(verdict) and saved(:summary) == run.stdout
    expect (saved(:shape) else "").starts_with("# {verdict}")
    expect not Output.all.any(output => (saved(output) else "").contains("settled"))
  })
}

test "refuses a mesh that it can't read" with scenarios {
  with_mesh("v 0 0 0\nv 1 2\n", () => {
    expect_refusal(usual.replace("in.obj", "x"), "\"x\": no such file or folder")
    expect_refusal(usual, "line 2 of the mesh: a point needs three numbers, as in `v 0.1 0.2 0`")
  })
}

test "refuses an inverted triangle" with scenarios {
  with_mesh(square.replace("f 2 4 3", "f 2 3 4"), () => {
    expect_refusal(
      usual,
      "triangle 2 is inverted: it faces the opposite way to the rest of its piece",
    )
  })
}

test "names the triangle that's inside out, even if it comes first" with scenarios {
  points = "v 0 0 0\nv 0.1 0 0\nv 0 0.1 0\nv 0.1 0.1 0\nv 0.2 0 0\n"
  with_mesh(points + "f 1 3 2\nf 2 4 3\nf 2 5 4\n", () => {
    expect_refusal(
      usual,
      "triangle 1 is inverted: it faces the opposite way to the rest of its piece",
    )
  })
}

test "identifies each piece that has too few pins" with scenarios {
  with_mesh(square + "v 1 0 0\nv 2 0 0\nv 1 1 0\nf 5 6 7\n", () => {
    expect_refusal(usual.replace("1-3", "1"), """
      too few pins: each piece needs three that aren't in one line
        piece 1 has only one pin, so it could spin about it (triangles 1-2; points 1-4)
        piece 2 has no pins, so it would fall (triangles 3; points 5-7)
      """)
    expect_refusal(
      usual.replace("1-3", "1-8"),
      "--pins: `1-8` isn't a point from 1 to 7, or a range of them such as 1-3",
    )
  })
}

test "refuses a curtain that hangs from one level row of pins" with scenarios {
  with_mesh(obj.format(swatches.moved(swatches.grid(3, 1), p => vector(p.x, 0.0, -p.y))), () => {
    expect_refusal(usual.replace("1-3", "1-4"), """
      too few pins: each piece needs three that aren't in one line
        piece 1 has all its pins in one line, so it could spin about that line (triangles 1-6; points 1-8)
      """)
  })
}

test "cloth that meets at a single point is two pieces" with scenarios {
  points = "v 0 0 0\nv 0.1 0 0\nv 0.1 0.1 0\nv 0.2 0.1 0\nv 0.2 0.2 0\n"
  with_mesh(points + "f 1 2 3\nf 3 4 5\n", () => {
    expect_refusal(usual, """
      too few pins: each piece needs three that aren't in one line
        piece 2 has only one pin, so it could spin about it (triangles 2; points 3-5)
      """)
  })
}

test "identifies pieces whose points and triangles are mixed up in the file" with scenarios {
  points = "v 0 0 0\nv 5 0 0\nv 1 0 0\nv 6 0 0\nv 2 0 0\nv 5 1 0\nv 1 1 0\n"
  with_mesh(points + "f 1 3 7\nf 2 4 6\nf 3 5 7\n", () => {
    expect_refusal(usual.replace("1-3", "1-5"), """
      too few pins: each piece needs three that aren't in one line
        piece 1 has all its pins in one line, so it could spin about that line (triangles 1,3; points 1,3,5,7)
        piece 2 has only two pins, so it could spin about the line between them (triangles 2; points 2,4,6)
      """)
  })
}

test "refuses figures that no fabric has" with scenarios {
  with_mesh(square, () => {
    for wrong in ["0", "-1", "nan", "inf"] {
      expect run_command(usual.replace("150", wrong)).exit_code == 2
      expect run_command(usual.replace("2000", wrong)).exit_code == 2
      expect run_command(usual.replace("10", wrong)).exit_code == 2
      expect run_command("{usual} --tolerance {wrong}").exit_code == 2
    }

    expect run_command("{usual} --tolerance 1").exit_code == 2
    expect_refusal(
      usual.replace("150", "1e-320"),
      "the fabric's figures are too large or too small to compute with",
    )
  })
}

test "refuses a cloth whose weight overflows, though each point's fits" with scenarios {
  with_mesh(square.replace("0.1", "15"), () => {
    expect_refusal(
      usual.replace("1-3", "1-4").replace("150", "1e308"),
      "the fabric's figures are too large or too small to compute with",
    )
  })
}

test "refuses a stretch stiffness that overflows across a thin triangle" with scenarios {
  with_mesh(square.replace("0.1 0\n", "0.001 0\n"), () => {
    expect_refusal(
      usual.replace("2000", "1e308"),
      "the fabric's figures are too large or too small to compute with",
    )
  })
}

test "gives the strength of a pull that's very large or very small" with scenarios {
  weight = each("1e200", "1e-200")
  with_mesh(square, () => {
    expect run_command(usual.replace("1-3", "1-4").replace("150", weight)).exit_code == 0
    expect saved_table(:pulls).all(row => row[4] > 0.0 and row[4] == -row[3])
  })
}

test "doesn't replace the mesh, or hide that it couldn't save" with scenarios {
  with_mesh(square, () => {
    name: Text = each("drape.obj", "pins.csv", "energy.csv", "summary.txt")
    write_file(name, square)
    expect_refusal("{name} --pins 1-3 {cotton} --out .", "the results would replace the mesh")
    expect read_file(name) == square

    run = run_command("in.obj --pins 1-3 {cotton} --out {name}")
    expect run.exit_code == 3 and run.stdout == "" and run.stderr.contains("can't save")
    expect read_file(name) == square
  })
}

test "doesn't replace a mesh that's in another folder with the results" with scenarios {
  scenarios.run(main, autostart: false, files: [("result/drape.obj", square)], () => {
    expect_refusal(
      "result/drape.obj --pins 1-3 {cotton} --out result",
      "the results would replace the mesh",
    )
    expect read_file("result/drape.obj") == square
  })
}

const with_places = "in.obj --places places.csv {cotton} --out o"

fn write_places(rows: Str) { write_file("places.csv", "point,x,y,z\n{rows}") }

fn saved_shape() -> Mesh { obj.parse(saved(:shape) else panic("it wasn't saved")) }

// Returns how a sample hangs, having checked what must hold of any.
fn hang_sample(places_file: [u8]) -> Mesh {
  write_file("places.csv", places_file)
  expect run_command(with_places).exit_code == 0
  (hung, history) = (saved_shape(), saved_table(:history))
  for pin, place in places.parse(places_file, hung.points.size) { expect hung.points[pin] == place }
  for step in 1..history.size { expect history[step][1] <= history[step - 1][1] }
  hung
}

const slack_band: [u8] = embed "samples/slack_band.obj"
const slack_band_ends: [u8] = embed "samples/slack_band.csv"
const turned_band: [u8] = embed "samples/turned_band.obj"
const turned_band_ends: [u8] = embed "samples/turned_band.csv"

test "a band whose ends are placed hangs as a catenary does" with scenarios {
  (band, ends, height, sag, inward_pull) = each(
    (slack_band, slack_band_ends, 0.0, 0.1328, 0.02486),
    (turned_band, turned_band_ends, 2.0, 0.0129, 0.711),
  )

  with_mesh(band.utf8_lossy(), () => {
    points = hang_sample(ends).points
    expect ((points.map(point => height - point.z).max() else 0.0) / sag).is_near(1.0, 0.05)
    near_end = saved_table(:pulls).filter(row => points[(row[0].to_int() else 0) - 1].x == 0.0)
    expect (near_end.sum(row => row[1]) / inward_pull).is_near(1.0, 0.05)
  })
}

// The first 25 points are its top, and the last 25 its hem.
const curtain: [u8] = embed "../examples/curtain.obj"
const curtain_hooks: [u8] = embed "../examples/curtain.csv"

test "a gathered curtain hangs in folds, and doesn't just shrink" with scenarios {
  set_time_limit(120s)
  with_mesh(curtain.utf8_lossy(), () => {
    hung = hang_sample(curtain_hooks)
    (top, hem) = (hung.points.first_items(25), hung.points.last_items(25))
    expect hem.all(point => 1.19 <= point.z <= 1.25)
    expect swatches.length_along(top) >= 1.14 and swatches.length_along(hem) >= 1.14
    expect swatches.area(hung) >= 0.95 * 1.2 * 0.8
  })
}

// The last 21 points are its hem.
const skirt: [u8] = embed "samples/skirt.obj"
const skirt_waist: [u8] = embed "samples/skirt.csv"

test "a skirt hangs from a waist, with its top corners at one place" with scenarios {
  set_time_limit(120s)
  with_mesh(skirt.utf8_lossy(), () => {
    hung = hang_sample(skirt_waist)
    expect hung.points.last_items(21).all(point => 0.59 <= point.z <= 0.62)
    expect swatches.area(hung) >= 0.95 * 0.8 * 0.4
  })
}

// Returns the greatest stretch that a summary gives, in percent.
fn stretch_in(summary: Str) -> F64 {
  figure = summary.cut_text("greatest stretch: ").1 else panic("there's no such line")
  figure.cut('%').0.to_float() else panic("{figure}")
}

// It lies on the floor, and is held on a wall by its top corners and across its middle.
test "a panel whose places fit its pattern hangs flat" with scenarios {
  set_time_limit(120s)
  (error, most_stretch, most_pull) = each((0.0, 0.445, 0.305), (0.001, 2.0, 1.0))
  middle = List.filled_by(7, at => "{157 + 2 * at},{F64(at) / 10.0},0,{1.4 + error}")
  with_mesh(obj.format(swatches.grid(12, 24, 0.05)), () => {
    write_places("1,{error},0,2\n13,{0.6 - error},0,2\n" + middle.join("\n"))
    run = run_command(with_places)
    expect run.exit_code == 0 and stretch_in(run.stdout) < most_stretch
    expect saved_table(:pulls).all(row => row[4] < most_pull)
    if error == 0.0 {
      expect saved_shape().points.all(point => point.y.abs() < 0.01)
    }
  })
}

test "a panel that's held flat by one hook above a row of pins isn't snarled" with scenarios {
  set_time_limit(120s)
  spacing = each(0.05, 0.049)  // The second leaves it 2% slack.
  row = List.filled_by(9, at => "{82 + at},{F64(at) * spacing},0,{2.0 - 9.0 * spacing}")
  with_mesh(obj.format(swatches.grid(8, 20, 0.05)), () => {
    write_places("5,{4.0 * spacing},0,2\n" + row.join("\n"))
    run = run_command(with_places)
    expect run.exit_code == 0 and stretch_in(run.stdout) < 1.0
    expect saved_table(:pulls).all(pull => pull[4] < 1.0)
  })
}

test "places that are too far apart stretch the cloth, and the summary says so" with scenarios {
  with_mesh("v 0 0 0.7\nv 0.2 0 0.7\nv 0 0.1 0.7\nf 1 2 3\n", () => {
    write_places("1,0,0,0.1\n2,0.21,0,0.1\n3,0,0.1,0.1\n")
    run = run_command(with_places)
    expect run.exit_code == 0 and saved(:summary) == run.stdout
    expect run.stdout == """
      settled after 0 steps: the forces balance
      energy: 0.01617 J
      weight of the cloth: 0.01471 N
      downward pull on the pins: 0.01471 N
      largest net force on a free point: 0 of its weight (tolerance 0.0001)
      greatest stretch: 5.000% in triangle 1

      """
    expect (saved(:shape) else "").contains("\nv 0 0 0.1\nv 0.21 0 0.1\nv 0 0.1 0.1\n")
    pulls = saved_table(:pulls)
    expect (pulls[0][1] + pulls[2][1]).is_near(5.0, 1e-9)
  })
}

test "reads untidy places, and goes by the last of two tolerances" with scenarios {
  with_mesh("v 0 0 0\nv 0.2 0 0\nv 0 0.1 0\nf 1 2 3\n", () => {
    write_file("places.csv", "point, x, y, z\n\n3, 0.9, 0, 2\n,,,\n1, 1, 0, 2\n2, 1, 0.2, 2\n")
    expect run_command("{with_places} --tolerance 0.5 --tolerance 0.01") == CommandResult {
      exit_code: 0,
      stdout: """
        settled after 0 steps: the forces balance
        energy: 0.02942 J
        weight of the cloth: 0.01471 N
        downward pull on the pins: 0.01471 N
        largest net force on a free point: 0 of its weight (tolerance 0.01)
        greatest stretch: none

        """,
    }

    expect (saved(:shape) else "").contains("\nv 1 0 2\nv 1 0.2 2\nv 0.9 0 2\n")
  })
}

test "two triangles that are held at a right angle have the energy of that fold" with scenarios {
  with_mesh("v 0 0 0\nv 0.2 0 0\nv 0.1 0.1 0\nv 0.1 -0.1 0\nf 1 2 3\nf 2 1 4\n", () => {
    write_places("4,0.1,0,-0.1\n")
    expect run_command("{with_places} --pins 1-3 --bending 100") == CommandResult {
      exit_code: 0,
      stdout: """
        settled after 0 steps: the forces balance
        energy: -0.0002903 J
        weight of the cloth: 0.02942 N
        downward pull on the pins: 0.02942 N
        largest net force on a free point: 0 of its weight (tolerance 0.0001)
        greatest stretch: none

        """,
    }

    expect saved_table(:history)[0][4].is_near(0.0002, 1e-15)
  })
}

test "each pin is saved exactly at its place, settled or not" (seed: u16) with scenarios {
  sheet = swatches.moved(swatches.grid(2, 2), p => p + vector(0.3, -7.0, 0.7))
  nudges = swatches.noise(4, seed, 0.01)
  hooks = List.filled_by(4, pin => swatches.grid(2, 2).points[pin] + nudges[pin])
  rows = List.filled_by(4, pin => "{pin + 1},{hooks[pin].x},{hooks[pin].y},{hooks[pin].z}")
  (max_steps, exit_code) = each((0, 1), (1, 1), (2000, 0))
  with_mesh(obj.format(sheet), () => {
    write_places(rows.join("\n"))
    expect run_command("{with_places} --max-steps {max_steps}").exit_code == exit_code
    expect saved_shape().points[..4] == hooks
    expect saved_table(:pulls).map(row => row[0]) == [1.0, 2.0, 3.0, 4.0]

    // By step 0, the cloth has been lowered by about 0.7 m.
    history = saved_table(:history)
    expect (history[0][2] / (0.04 * 0.15 * 9.80665)).is_near(-0.7, 0.1)
    for step in 1..history.size { expect history[step][1] <= history[step - 1][1] }
    if exit_code == 1 { expect history.size == max_steps + 1 }
  })
}

test "placing pins just where they lie gives the drape that --pins gives" with scenarios {
  with_mesh(square.replace("v 0 0 0", "v -0 0 -0"), () => {
    expect run_command(usual).exit_code == 0
    by_pins = all_saved()
    write_places("3,0,0.1,0\n1,0,-0,-0\n2,0.1,0,0\n")
    expect run_command(with_places).exit_code == 0 and all_saved()[..3] == by_pins[..3]
    expect (saved(:shape) else "").contains("\nv 0 0 0\n")
  })
}

test "listed pins stay where they lie, unless they're placed" with scenarios {
  with_mesh(square, () => {
    write_places("3,0,0,-0.1\n")
    expect run_command("{with_places} --pins 1-3").exit_code == 0
    expect (saved(:shape) else "").contains("\nv 0 0 0\nv 0.1 0 0\nv 0 0 -0.1\n")
  })
}

test "refuses a second --places" with scenarios {
  with_mesh(obj.format(swatches.grid(2, 2)), () => {
    write_file("left.csv", "point,x,y,z\n1,0,0,1\n4,0,0.1,1\n7,0,0.2,1\n")
    write_file("right.csv", "point,x,y,z\n3,0.2,0,1\n8,0.1,0.2,1\n9,0.2,0.2,1\n")
    expect_refusal(
      "in.obj --places left.csv --places right.csv {cotton} --out o",
      "--places was given twice (see --help)",
    )
  })
}

// A way to name one more pin on the command line.
type Naming = listed | placed | placed_with_equals

test "no pin that's named is dropped, whichever options name it" (namings: List<Naming>)
    with scenarios {
  sheet = swatches.grid(3, 3)
  with_mesh(obj.format(sheet), () => {
    var options = "--pins 1-5", named = List.filled_by(5, at => F64(at + 1)), files = 0
    for at, naming in namings.first_items(4) {
      (pin, place) = (at + 6, sheet.points[at + 5])
      write_file("{pin}.csv", "point,x,y,z\n{pin},{place.x},{place.y},{place.z}\n")
      options.add(match naming {
        :listed => " --pins {pin}"
        :placed => " --places {pin}.csv"
        :placed_with_equals => " --places={pin}.csv"
      })

      named.push(F64(pin))
      if naming is not :listed { files += 1 }
    }

    run = run_command("in.obj {options} {cotton} --max-steps 0 --out o")
    if run.exit_code == 2 {
      expect files > 1 and run.stderr.contains("--places") and all_saved().all(file => file is none)
    } else {
      expect saved_table(:pulls).map(row => row[0]) == named
    }
  })
}

test "needs pins or places" with scenarios {
  with_mesh(
    square,
    () => expect_refusal("in.obj {cotton} --out o", "--pins is needed (see --help)"),
  )
}

test "hooks on a straight rail are too few, until one returns to the wall" with scenarios {
  with_mesh(obj.format(swatches.grid(3, 2)), () => {
    write_places("1,0,0,2\n6,0.08,0,2\n4,0.2,0,2\n")
    expect_refusal(with_places, """
      too few pins: each piece needs three that aren't in one line
        piece 1 has all its pins in one line, so it could spin about that line (triangles 1-12; points 1-12)
      """)

    write_places("1,0,0,2\n2,0.08,0,2\n3,0.16,0,2\n4,0.16,0.08,2\n")
    expect run_command(with_places).exit_code == 0
  })
}

// A square with a fifth point in its middle.
const quincunx =
  "v 0 0 0\nv 0.2 0 0\nv 0.2 0.2 0\nv 0 0.2 0\nv 0.1 0.1 0\nf 1 2 5\nf 2 3 5\nf 3 4 5\nf 4 1 5\n"

test "refuses a middle point that's placed outside the four around it" with scenarios {
  with_mesh(quincunx, () => {
    write_places("5,0.3,0.1,0\n")
    expect_refusal(
      "{with_places} --pins 1-4",
      "found no way to bring the pins to their places without inverting triangle 2",
    )
  })
}

test "refuses places that it can't read" with scenarios {
  with_mesh(quincunx, () => {
    expect_refusal(with_places, "\"places.csv\": no such file or folder")
    write_places("1,0,0,1\n2,0.2,0,1\n3,0.2,0.2,1\n2,0.2,0,1\n")
    expect_refusal(with_places, "line 5 of places.csv: point 2 is listed twice")
  })
}

test "refuses places that floats can't cope with" with scenarios {
  with_mesh(square, () => {
    write_places("1,0,0,0\n2,{each("1e15", "-1.7e308")},0,0\n3,0,0.1,0\n")
    expect_refusal(with_places, "point 2 is placed too far from the pattern to compute with")

    write_places("1,0,0,1e6\n2,0.1,0,1e6\n3,0,0.1,1e6\n")
    expect_refusal(
      with_places.replace("150", "1e308"),
      "the fabric's figures are too large or too small to compute with",
    )
  })
}

test "doesn't replace the places" with scenarios {
  with_mesh(square, () => {
    (name, file) = (each(Output.all).file, "point,x,y,z\n1,0,0,0\n")
    write_file(name, file)
    expect_refusal(
      "in.obj --pins 1-3 --places {name} {cotton} --out .",
      "the results would replace the places",
    )
    expect read_file(name) == file
  })
}

const five_points = "v 0 0 0\nv 0.2 0 0\nv 0 0.2 0\nv 0.23456789 0.19962 0\nv -0.0004 -0.1236 0\n"
  + "f 1 2 3\nf 2 4 3\nf 1 5 2\n"

test "--decimals rounds the shape of a run that doesn't settle" with scenarios {
  (decimals, free_points) =
    each((3, "v 0.235 0.2 0\nv 0 -0.124 0"), (12, "v 0.23456789 0.19962 0\nv -0.0004 -0.1236 0"))

  with_mesh(five_points, () => {
    expect run_command("{usual} --max-steps 0 --decimals {decimals}") == CommandResult {
      exit_code: 1,
      stdout: """
        unfinished after 0 steps: the cloth was still moving, so raise --max-steps
        energy: 0 J
        weight of the cloth: 0.08205 N
        downward pull on the pins: 0.06451 N
        largest net force on a free point: 1.000 of its weight (tolerance 0.0001)

        """,
    }

    expect saved(:shape) == """
      # unfinished after 0 steps: the cloth was still moving, so raise --max-steps
      v 0 0 0
      v 0.2 0 0
      v 0 0.2 0
      {free_points}
      f 1 2 3
      f 2 4 3
      f 1 5 2

      """
  })
}

// Returns the lines of the shape that's saved with `--decimals`, having checked that only its
// coordinates differ from those of the same run without it.
fn run_rounded(arguments: Str, decimals: Decimals) -> List<Text> {
  plain = run_command(arguments)
  (files, computed) = (all_saved(), saved_shape())
  expect run_command("{arguments} --decimals {decimals}") == plain
  expect all_saved()[1..] == files[1..] and saved_shape().triangles == computed.triangles

  text = saved(:shape) else ""
  expect text.lines()[0] == (files[0] else "").lines()[0]
  for at, point in saved_shape().points {
    // The last term is for reading the decimals as floats.
    (error, limit) = (point - computed.points[at], 0.5 / 10.0.powi(decimals) + 1e-15)
    expect error.x.abs() <= limit and error.y.abs() <= limit and error.z.abs() <= limit
  }

  text.lines().map(line => "{line}")
}

test "--decimals rounds a settled band, and changes nothing else" with scenarios {
  // The sample's columns are 1/28 m apart, to six decimals. This has them to nine.
  taut = swatches.moved(obj.parse(band_across), p => {
    vector(((p.x * 28.0).round() / 28.0).round_to(9), p.y, p.z)
  })

  (band, pinning, decimals, lowest) = each(
    (taut, "--pins 1-6,92-97", 6, -0.01298),
    (obj.parse(slack_band), "--places places.csv", 4, -0.1329),
  )

  with_mesh(obj.format(band), () => {
    write_file("places.csv", slack_band_ends)
    lines = run_rounded("in.obj {pinning} {cotton} --out o", decimals)
    expect lines[0] == "# settled after {saved_table(:history).size - 1} steps: the forces balance"
    expect ((saved_shape().points.map(point => point.z).min() else 0.0) / lowest).is_near(1.0, 0.01)
    expect lines.all(line => line.words().all(word => (word.cut('.').1 else "").size <= decimals))
  })
}

test "--decimals leaves each pin exactly at its place, however the run ends" with scenarios {
  ending = each("--max-steps 2000", "--max-steps 1", "--tolerance 1e-30")
  with_mesh(square.replace("v 0.1 0 0", "v 0.1004 0 0"), () => {
    write_places("3,-1e-7,0.09987654321012344,-0\n")
    lines = run_rounded("{with_places} --pins 1-2 {ending}", 3)
    expect lines[1..4] == ["v 0 0 0", "v 0.1004 0 0", "v -0.0000001 0.09987654321012344 0"]
    expect lines[4].words().all(word => (word.cut('.').1 else "").size <= 3)
  })
}

test "--decimals doesn't collapse a mesh that's finer than its last decimal" with scenarios {
  with_mesh(obj.format(swatches.grid(4, 4, 0.004)), () => {
    arguments = "in.obj --pins 1-10 {cotton} --out o"
    expect run_command(arguments).exit_code == 0
    computed = saved_shape()
    _ = run_rounded(arguments, each(1, 2))
    shape = saved_shape()
    for triangle in 0..shape.triangles.size {
      face = computed.area_vector(triangle)
      expect shape.area_vector(triangle).dot(face) / face.length() > 1e-3 * 8e-6
    }
  })
}

test "refuses --decimals that aren't a whole number from 1 to 12" with scenarios {
  with_mesh(five_points, () => {
    run = run_command("{usual} --decimals {each("0", "13", "2.5", "-1", "x", "")}")
    expect run.exit_code == 2 and run.stdout == "" and run.stderr.contains("--decimals")
    expect all_saved().all(file => file is none)
    expect run_command("--help").stdout.contains("--decimals N")
  })
}

const cut_short = "{usual} --max-steps 1"

fn all_saved() -> List<Text?> { Output.all.map(output => saved(output)) }

test "whatever fails, a summary is only ever beside the files of its own run" with scenarios {
  with_mesh(square, () => {
    _ = run_command(cut_short)
    unfinished = all_saved()
    _ = run_command(usual)
    settled = all_saved()

    run = simulate(() => run_command(cut_short))
    expect run.exit_code != 0
    expect saved(:summary) is none or all_saved() == settled or all_saved() == unfinished
    if run.exit_code == 1 { expect all_saved() == unfinished }
  })
}

test "two runs into one folder don't mix their files" with scenarios {
  with_mesh(square, () => check_concurrent(usual, cut_short))
}
