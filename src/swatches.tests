// Meshes and cloths for the tests, and ways to measure them.
import random
import ./cloth { Cloth, Fabric }
import ./geometry { Shape, Vector, vector }
import ./mesh { Mesh }
import ./pattern
import ./pins { Pinning }

// A level sheet of squares that are each cut in two. Its points are numbered row by row, along x.
pub fn grid(columns: Size, rows: Size, cell: F64 = 0.1) -> Mesh {
  var mesh = Mesh { points: [], triangles: [] }
  for row in 0..=rows {
    for column in 0..=columns { mesh.points.push(vector(F64(column), F64(row), 0.0) * cell) }
  }

  for row in 0..rows {
    for column in 0..columns {
      low = row * (columns + 1) + column
      high = low + columns + 1
      mesh.triangles.push([low, low + 1, high])
      mesh.triangles.push([low + 1, high + 1, high])
    }
  }

  mesh
}

pub fn moved(mesh: Mesh, move: fn(Vector) -> Vector) -> Mesh {
  Mesh { points: mesh.points.map(move), triangles: mesh.triangles }
}

// Turns a mesh about the x axis, so that a positive angle raises its later rows.
pub fn tilted(mesh: Mesh, degrees: F64) -> Mesh {
  (cos, sin) = (degrees.to_radians().cos(), degrees.to_radians().sin())
  moved(mesh, p => vector(p.x, p.y * cos - p.z * sin, p.y * sin + p.z * cos))
}

// Two separate meshes as one.
pub fn beside(first: Mesh, second: Mesh) -> Mesh {
  var both = copy first
  both.points.append(second.points.map(point => point + vector(5.0, 0.0, 0.0)))
  for [a, b, c] in second.triangles {
    both.triangles.push([a + first.points.size, b + first.points.size, c + first.points.size])
  }

  both
}

pub const cotton = Fabric { density: 0.15, stretch: 2000.0, bending: 1e-5 }

// Its three energies are of similar sizes, so that a mistake in one isn't hidden by the others.
pub const jelly = Fabric { density: 5.0, stretch: 20.0, bending: 0.01 }

// The figures of an ordinary fabric, in the units of the command line.
pub data Figures { weight: Weight, stretch: Stretch, bending: Bending }
pub type Weight = Int where 40 <= it <= 400
pub type Stretch = Int where 100 <= it <= 20_000
pub type Bending = Int where 1 <= it <= 100

pub fn Figures.fabric(self) -> Fabric {
  Fabric { density: F64(@weight) / 1e3, stretch: F64(@stretch), bending: F64(@bending) / 1e6 }
}

// In N/m^2. This and the bending length are worked out apart from the program, which they check.
pub fn load_of(fabric: Fabric) -> F64 { fabric.density * 9.80665 }

pub fn bending_length_of(fabric: Fabric) -> F64 { (fabric.bending / load_of(fabric)).cbrt() }

pub fn pinned(mesh: Mesh, list: Str, fabric: Fabric = cotton) -> Cloth {
  Cloth(pattern.check(mesh), Pinning(mesh, pins.parse([list], mesh.points.size)), fabric)
}

// Pins each point that's given a place.
pub fn placed_from(mesh: Mesh, hooks: [Vector?]) -> Cloth {
  var places = Map<Size, Vector>()
  for point, hook in hooks {
    if hook is some(place) { places[point] = place }
  }

  Cloth(pattern.check(mesh), Pinning(mesh, List.filled(mesh.points.size, false), places), cotton)
}

pub fn placed(mesh: Mesh, place_of: fn(Vector) -> Vector?) -> Cloth {
  placed_from(mesh, mesh.points.map(place_of))
}

// Returns the mesh with each point where a shape puts it.
pub fn positions(flat: Mesh, shape: Shape) -> Mesh {
  Mesh { ..flat, points: List.filled_by(shape.size, at => flat.points[at] + shape[at]) }
}

// The numbers in a CSV file, without its heading.
pub fn table_of(text: Str) -> List<List<F64>> {
  text.lines()[1..].map(line => line.split(',').map(cell => cell.to_float() else panic("{cell}")))
}

pub fn area(mesh: Mesh) -> F64 {
  List.filled_by(mesh.triangles.size, triangle => mesh.area_vector(triangle).length()).sum()
}

// The length of the line that joins these points in order.
pub fn length_along(points: [Vector]) -> F64 {
  List.filled_by(points.size - 1, at => (points[at + 1] - points[at]).length()).sum()
}

// Lists some of a mesh's points, as `--pins` takes them.
pub fn points_where(mesh: Mesh, is_chosen: fn(Vector) -> Bool) -> Text {
  var numbers = List<Text>()
  for point, place in mesh.points {
    if is_chosen(place) { numbers.push("{point + 1}") }
  }

  numbers.join(",")
}

// Random vectors, whose coordinates are within `reach` of zero.
pub fn noise(count: Size, seed: Int, reach: F64) -> List<Vector> {
  var rng = random.new(seed)
  List.filled_by(count, _ => {
    vector(rng.float() - 0.5, rng.float() - 0.5, rng.float() - 0.5) * (2.0 * reach)
  })
}

// A grid whose triangles all differ.
pub fn uneven_grid(columns: Size, rows: Size, seed: Int) -> Mesh {
  var mesh = grid(columns, rows)
  for point, nudge in noise(mesh.points.size, seed, 0.02) {
    mesh.points[point] += vector(nudge.x, nudge.y, 0.0)
  }

  mesh
}

// Cuts one of a grid's squares along its other diagonal.
fn flip_square(edit mesh: Mesh, square: Size) {
  [low, after_low, high] = mesh.triangles[2 * square]
  mesh.triangles[2 * square] = [low, after_low, high + 1]
  mesh.triangles[2 * square + 1] = [low, high + 1, high]
}

// Which squares of a grid are cut along their other diagonal.
pub type Diagonals = alike(is_flipped: Bool) | by_row | by_column | checkered

pub fn Diagonals.flips(self, column: Int, row: Int) -> Bool {
  match self {
    :alike(is_flipped) => is_flipped
    :by_row => row % 2 == 1
    :by_column => column % 2 == 1
    :checkered => (column + row) % 2 == 1
  }
}

// How many times as long as it's wide an oblong is.
pub type Aspect = Int where 1 <= it <= 5

// A level grid of halved oblongs, each of which is `length` along x by `width` along y.
pub fn oblongs(columns: Size, rows: Size, length: F64, width: F64, diagonals: Diagonals) -> Mesh {
  var mesh = grid(columns, rows, 1.0)
  for square in 0..columns * rows {
    if diagonals.flips(square % columns, square / columns) { flip_square(edit mesh, square) }
  }

  moved(mesh, p => vector(p.x * length, p.y * width, 0.0))
}

// A grid of unit squares whose every other row is slid along by half of one. For straight sides,
// the ends of those rows stay where they are.
pub fn staggered(columns: Size, rows: Size, has_straight_sides: Bool = true) -> Mesh {
  moved(oblongs(columns, rows, 1.0, 1.0, :by_row), p => {
    stays = p.y % 2.0 == 0.0 or (has_straight_sides and (p.x == 0.0 or p.x == F64(columns)))
    if stays { p } else { p + vector(0.5, 0.0, 0.0) }
  })
}

// The height of an equilateral triangle whose sides are 1.
pub const equilateral_height = 0.75.sqrt()

// A grid of unit squares with random diagonals, whose points have strayed but kept to its sides.
fn jumbled(columns: Size, rows: Size, seed: Int) -> Mesh {
  var mesh = grid(columns, rows, 1.0)
  for point, nudge in noise(mesh.points.size, seed, 0.2) {
    edit place = mesh.points[point]
    if 0.0 < place.x < F64(columns) { place.x += nudge.x }
    if 0.0 < place.y < F64(rows) { place.y += nudge.y }
  }

  for square, coin in noise(columns * rows, seed + 1, 1.0) {
    if coin.x > 0.0 { flip_square(edit mesh, square) }
  }

  mesh
}

// How the triangles of a rectangle run, where "along" is along x.
pub type Layout = halved_squares | edges_along | edges_across | uneven(seed: u16)

// A level rectangle with straight sides, of `columns` by `rows` cells of this size.
pub fn rectangle(columns: Size, rows: Size, cell: F64, layout: Layout) -> Mesh {
  mesh = match layout {
    :halved_squares => grid(columns, rows, 1.0)
    :edges_along => staggered(columns, rows)
    :edges_across => moved(staggered(rows, columns), p => vector(p.y, p.x, 0.0))
    :uneven(seed) => jumbled(columns, rows, seed)
  }

  moved(mesh, p => p * cell)
}

// A level rectangle of equilateral triangles that have edges along x.
pub fn equilateral(columns: Size, rows: Size, edge: F64) -> Mesh {
  moved(
    rectangle(columns, rows, edge, :edges_along),
    p => vector(p.x, p.y * equilateral_height, 0.0),
  )
}

// A level rectangle of halved squares on the bias. It has every other point of a grid of unit
// squares, numbered along y first. `is_along` says whether the diagonal with this middle runs along
// x.
pub fn bias(columns: Size, rows: Size, is_along: fn(Int, Int) -> Bool) -> Mesh {
  var mesh = Mesh { points: [], triangles: [] }, numbers = Map<(Int, Int), Size>()
  for x in 0..=columns {
    for y in x % 2..=rows by 2 {
      numbers[(x, y)] = mesh.points.size
      mesh.points.push(vector(F64(x), F64(y), 0.0))
    }
  }

  for x in 0..=columns {
    for y in (x + 1) % 2..=rows by 2 {
      // A square that a side of the rectangle cuts has its diagonal along that side.
      runs_along = y == 0 or y == rows or (0 < x < columns and is_along(x, y))
      (dx, dy) = if runs_along { (1, 0) } else { (0, 1) }
      for sign in [1, -1] {
        (across, up) = (sign * dx, sign * dy)
        corners = [(x - across, y - up), (x + across, y + up), (x - up, y + across)]
        if corners.filter_map(at => try numbers.get(at)) is [a, b, c] {
          mesh.triangles.push([a, b, c])
        }
      }
    }
  }

  mesh
}

// Moves a level sheet's points up and down, by nearly as much as a flat pattern's may be.
pub fn bumpy(mesh: Mesh, seed: Int) -> Mesh {
  size = mesh.extent(List.filled_by(mesh.points.size, point => Size(point)))
  var rough = copy mesh
  for point, nudge in noise(mesh.points.size, seed, 2e-5 * size) {
    rough.points[point].z += nudge.z
  }

  rough
}
