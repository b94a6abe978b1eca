// What a run prints and saves.
import server/scenarios { CommandResult, check_concurrent, run_command }
import ../obj
import ../swatches
import ./helpers { Output, all_saved, cotton, saved, saved_table, square, usual, with_mesh }

test "saves the shape, the pulls and the history of a run that settles" with scenarios {
  with_mesh(square, () => {
    run = run_command(usual)
    expect run.exit_code == 0 and run.stderr == "" and saved(:summary) == run.stdout
    expect run.stdout.starts_with("settled after ") and run.stdout.ends_with("(tolerance 0.0001)\n")
    expect run.stdout.contains("cloth: 0.01471 N\ndownward pull on the pins: 0.01471 N\n")

    shape = saved(:shape) else ""
    expect shape.starts_with("# settled") and shape.ends_with("\nf 1 2 3\nf 2 4 3\n")
    points = obj.parse(shape).points
    expect points[..3] == obj.parse(square).points[..3]
    expect -0.0708 < points[3].z < -0.06

    pulls = saved_table(:pulls)
    expect pulls.map(row => row[0]) == [1.0, 2.0, 3.0]
    expect pulls.sum(row => row[3]).is_near(-0.01 * 0.15 * 9.80665, 1e-6)

    // The free point carries a sixth of the weight.
    history = saved_table(:history)
    expect history[0] == [0.0, 0.0, 0.0, 0.0, 0.0]
    for step in 1..history.size { expect history[step][1] <= history[step - 1][1] }
    expect history[history.size - 1][2].is_near(points[3].z * 0.01 * 0.15 * 9.80665 / 6.0, 1e-12)
  })
}

test "reads a modeling program's export, and saves just its points and triangles" with scenarios {
  exported = "# exported\r\nmtllib cloth.mtl\r\no panel\r\n"
    + "v 0 0 0 1 0 0\r\nv 0.3 0 0 1 0 0\r\nv 0 0.2 0 1 0 0\r\nv 0.3 0.2 0 1 0 0\r\n"
    + "vt 0 0\r\nvn 0 0 1\r\nusemtl red\r\ns off\r\nf 1/1/1 2/1/1 3/1/1\r\nf -3//1 -1//1 -2//1\r\n"

  with_mesh(exported, () => {
    expect run_command(usual.replace("1-3", "1-4").replace("150", "200")) == CommandResult {
      exit_code: 0,
      stdout: """
        settled after 0 steps: the forces balance
        energy: 0 J
        weight of the cloth: 0.1177 N
        downward pull on the pins: 0.1177 N
        largest net force on a free point: 0 of its weight (tolerance 0.0001)

        """,
    }

    expect saved(:shape)
      == "# settled after 0 steps: the forces balance\n"
        + "v 0 0 0\nv 0.3 0 0\nv 0 0.2 0\nv 0.3 0.2 0\nf 1 2 3\nf 2 4 3\n"
  })
}

// Level bands of 0.5 by 0.2 m, named for the way that their edges run.
const band_across: [u8] = embed "../samples/band_across.obj"
const band_along: [u8] = embed "../samples/band_along.obj"
const band_uneven: [u8] = embed "../samples/band_uneven.obj"
const band_uneven_fine: [u8] = embed "../samples/band_uneven_fine.obj"

// The sags and the pulls are those of an elastic catenary.
test "a band that's pinned at both ends sags and pulls as it should" with scenarios {
  (file, fabric, sag, inward_pull) = each(
    (band_across, cotton, 0.0129, 0.711),
    (band_uneven, cotton, 0.0129, 0.711),
    (band_along, cotton, 0.0129, 0.711),
    (band_uneven_fine, "--weight 250 --stretch 200 --bending 3", 0.0331, 0.460),
  )

  flat = obj.parse(file)
  ends = swatches.points_where(flat, p => p.x == 0.0 or p.x == 0.5)
  with_mesh(file.utf8_lossy(), () => {
    expect run_command("in.obj --pins {ends} {fabric} --out o").exit_code == 0
    lowest = obj.parse(saved(:shape) else "").points.map(point => point.z).min() else 0.0
    expect (-lowest / sag).is_near(1.0, 0.05)

    pins = flat.points.filter(p => p.x == 0.0 or p.x == 0.5)
    var pull = 0.0
    for at, row in saved_table(:pulls) {
      if pins[at].x == 0.0 { pull += row[1] }
    }

    expect (pull / inward_pull).is_near(1.0, 0.05)
  })
}

// It's 0.5 m long and upright, and its first 13 points are its top two rows.
const strip_across: [u8] = embed "../samples/strip_across.obj"

test "a hanging strip whose edges run across it lengthens as a rod does" with scenarios {
  with_mesh(strip_across.utf8_lossy(), () => {
    expect run_command("in.obj --pins 1-13 {cotton} --out o").exit_code == 0
    hung = obj.parse(saved(:shape) else "").points
    var drops = List<F64>()
    for point, place in obj.parse(strip_across).points {
      if place.z == -0.5 { drops.push(place.z - hung[point].z) }
    }

    expect (drops.sum() / F64(drops.size) / 0.0857e-3).is_near(1.0, 0.1)
  })
}

test "a second --pins adds to the first" with scenarios {
  with_mesh(square, () => {
    expect run_command("in.obj --pins 4 --pins 1-3 {cotton} --out o").exit_code == 0
    expect obj.parse(saved(:shape) else "") == obj.parse(square)
  })
}

test "cloth that's pinned everywhere has no energy, and its pins carry its weight" with scenarios {
  with_mesh("v 0 0 0\nv 0.2 0 0\nv 0 0.1 0\nv 0.2 0.1 0\nf 1 2 3\nf 2 4 3\n", () => {
    expect run_command("in.obj --pins 1-2 --pins 3-4 {cotton} --out o") == CommandResult {
      exit_code: 0,
      stdout: """
        settled after 0 steps: the forces balance
        energy: 0 J
        weight of the cloth: 0.02942 N
        downward pull on the pins: 0.02942 N
        largest net force on a free point: 0 of its weight (tolerance 0.0001)

        """,
    }
  })
}

// One to three points of a sheet, and what comes before them on the command line.
data Mention { first: Point, more: Extra, starts_option: Bool }
type Point = Int where 1 <= it <= 14
type Extra = Int where 0 <= it <= 2

test "the pins are just the points that are named, however they're listed" (mentions: List<Mention>)
    with scenarios {
  var list = "--pins 1,2,5", named = Set.of([1, 2, 5])
  for Mention { first, more, starts_option } in mentions {
    list.add(if starts_option { " --pins " } else { "," })
    list.add(if more == 0 { "{first}" } else { "{first}-{first + more}" })
    for point in first..=first + more { named.add(point) }
  }

  with_mesh(obj.format(swatches.grid(3, 3)), () => {
    expect run_command("in.obj {list} {cotton} --max-steps 1 --out o").stderr == ""
    expect saved_table(:pulls).map(row => row[0]) == named.keys().sorted().map(point => F64(point))
  })
}

test "the pulls add up to the weight, however loose the tolerance" with scenarios {
  with_mesh(square.replace("0.1", "1"), () => {
    run = run_command("{usual} --tolerance 0.999")
    expect run.exit_code == 0
    expect run.stdout.contains("cloth: 1.471 N\ndownward pull on the pins: 1.471 N\n")

    (pulls, weight) = (saved_table(:pulls), 0.15 * 9.80665)
    sideways = pulls.sum(row => row[1]).hypot(pulls.sum(row => row[2]))
    expect sideways.hypot(pulls.sum(row => row[3]) + weight) <= 1e-4 * weight
  })
}

test "a run that doesn't settle says so everywhere" with scenarios {
  (option, verdict) = each(("--max-steps 2", "unfinished"), ("--tolerance 1e-30", "stalled"))
  with_mesh(square, () => {
    expect run_command(usual).exit_code == 0
    run = run_command("{usual} {option}")
    expect run.exit_code == 1 and run.stdout.starts_with(verdict) and saved(:summary) == run.stdout
    expect (saved(:shape) else "").starts_with("# {verdict}")
    expect not Output.all.any(output => (saved(output) else "").contains("settled"))
  })
}

test "gives the strength of a pull that's very large or very small" with scenarios {
  weight = each("1e200", "1e-200")
  with_mesh(square, () => {
    expect run_command(usual.replace("1-3", "1-4").replace("150", weight)).exit_code == 0
    expect saved_table(:pulls).all(row => row[4] > 0.0 and row[4] == -row[3])
  })
}

const cut_short = "{usual} --max-steps 1"

test "whatever fails, a summary is only ever beside the files of its own run" with scenarios {
  with_mesh(square, () => {
    _ = run_command(cut_short)
    unfinished = all_saved()
    _ = run_command(usual)
    settled = all_saved()

    run = simulate(() => run_command(cut_short))
    expect run.exit_code != 0
    expect saved(:summary) is none or all_saved() == settled or all_saved() == unfinished
    if run.exit_code == 1 { expect all_saved() == unfinished }
  })
}

test "two runs into one folder don't mix their files" with scenarios {
  with_mesh(square, () => check_concurrent(usual, cut_short))
}
