// Meshes for the tests.
import ./geometry { Vector, vector }
import ./mesh { Mesh }

// A level sheet of squares that are each cut in two. Its points are numbered row by row, along x.
pub fn grid(columns: Size, rows: Size, cell: F64 = 0.1) -> Mesh {
  var mesh = Mesh { points: [], triangles: [] }
  for row in 0..=rows {
    for column in 0..=columns { mesh.points.push(vector(F64(column), F64(row), 0.0) * cell) }
  }

  for row in 0..rows {
    for column in 0..columns {
      low = row * (columns + 1) + column
      high = low + columns + 1
      mesh.triangles.push([low, low + 1, high])
      mesh.triangles.push([low + 1, high + 1, high])
    }
  }

  mesh
}

pub fn moved(mesh: Mesh, move: fn(Vector) -> Vector) -> Mesh {
  Mesh { points: mesh.points.map(move), triangles: mesh.triangles }
}

// Turns a mesh about the x axis, so that a positive angle raises its later rows.
pub fn tilted(mesh: Mesh, degrees: F64) -> Mesh {
  (cos, sin) = (degrees.to_radians().cos(), degrees.to_radians().sin())
  moved(mesh, p => vector(p.x, p.y * cos - p.z * sin, p.y * sin + p.z * cos))
}

// Two separate meshes as one.
pub fn beside(first: Mesh, second: Mesh) -> Mesh {
  var both = copy first
  both.points.append(second.points.map(point => point + vector(5.0, 0.0, 0.0)))
  for [a, b, c] in second.triangles {
    both.triangles.push([a + first.points.size, b + first.points.size, c + first.points.size])
  }

  both
}
