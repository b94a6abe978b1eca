// Meshes and cloths for the tests.
import random
import ./cloth { Cloth, Fabric }
import ./geometry { Vector, vector }
import ./mesh { Mesh }
import ./pattern
import ./pins

// A level sheet of squares that are each cut in two. Its points are numbered row by row, along x.
pub fn grid(columns: Size, rows: Size, cell: F64 = 0.1) -> Mesh {
  var mesh = Mesh { points: [], triangles: [] }
  for row in 0..=rows {
    for column in 0..=columns { mesh.points.push(vector(F64(column), F64(row), 0.0) * cell) }
  }

  for row in 0..rows {
    for column in 0..columns {
      low = row * (columns + 1) + column
      high = low + columns + 1
      mesh.triangles.push([low, low + 1, high])
      mesh.triangles.push([low + 1, high + 1, high])
    }
  }

  mesh
}

pub fn moved(mesh: Mesh, move: fn(Vector) -> Vector) -> Mesh {
  Mesh { points: mesh.points.map(move), triangles: mesh.triangles }
}

// Turns a mesh about the x axis, so that a positive angle raises its later rows.
pub fn tilted(mesh: Mesh, degrees: F64) -> Mesh {
  (cos, sin) = (degrees.to_radians().cos(), degrees.to_radians().sin())
  moved(mesh, p => vector(p.x, p.y * cos - p.z * sin, p.y * sin + p.z * cos))
}

// Two separate meshes as one.
pub fn beside(first: Mesh, second: Mesh) -> Mesh {
  var both = copy first
  both.points.append(second.points.map(point => point + vector(5.0, 0.0, 0.0)))
  for [a, b, c] in second.triangles {
    both.triangles.push([a + first.points.size, b + first.points.size, c + first.points.size])
  }

  both
}

pub const cotton = Fabric { density: 0.15, stretch: 2000.0, bending: 1e-5 }

// Its three energies are of similar sizes, so that a mistake in one isn't hidden by the others.
pub const jelly = Fabric { density: 5.0, stretch: 20.0, bending: 0.01 }

pub fn pinned(mesh: Mesh, list: Str, fabric: Fabric = cotton) -> Cloth {
  Cloth(pattern.check(mesh), pins.parse([list], mesh.points.size), fabric)
}

// Lists some of a mesh's points, as `--pins` takes them.
pub fn points_where(mesh: Mesh, is_chosen: fn(Vector) -> Bool) -> Text {
  var numbers = List<Text>()
  for point, place in mesh.points {
    if is_chosen(place) { numbers.push("{point + 1}") }
  }

  numbers.join(",")
}

// Random vectors, whose coordinates are within `reach` of zero.
pub fn noise(count: Size, seed: Int, reach: F64) -> List<Vector> {
  var rng = random.new(seed)
  List.filled_by(count, _ => {
    vector(rng.float() - 0.5, rng.float() - 0.5, rng.float() - 0.5) * (2.0 * reach)
  })
}

// A grid whose triangles all differ.
pub fn uneven_grid(columns: Size, rows: Size, seed: Int) -> Mesh {
  var mesh = grid(columns, rows)
  for point, nudge in noise(mesh.points.size, seed, 0.02) {
    mesh.points[point] += vector(nudge.x, nudge.y, 0.0)
  }

  mesh
}

// Moves a level sheet's points up and down, by nearly as much as a flat pattern's may be.
pub fn bumpy(mesh: Mesh, seed: Int) -> Mesh {
  size = mesh.extent(List.filled_by(mesh.points.size, point => Size(point)))
  var rough = copy mesh
  for point, nudge in noise(mesh.points.size, seed, 2e-5 * size) {
    rough.points[point].z += nudge.z
  }

  rough
}
