// Vectors in space. Lengths are in meters, and z points up.
import vectors
import extra/space

pub type Vector = vectors.Vec3<F64>

pub fn vector(x: F64, y: F64, z: F64) -> Vector { vectors.vec3(x, y, z) }

// Coordinates in files are rounded, so a distance counts as none if it's no more than this fraction
// of the size of the triangle or the piece that it's measured in.
pub const negligible = 1e-4

// Points out of the face of the triangle with these two sides, and is as long as its area.
pub fn area_vector(first: Vector, second: Vector) -> Vector { first.cross(second) * 0.5 }

// A shape is how far each point has moved from the flat pattern. Positions would round away the
// tiny extensions of stiff cloth, more so the farther it is from the origin.
pub type Shape = [Vector]

// A 3 by 3 matrix, whose fields x, y and z are its columns.
pub type Block = space.Mat3<F64>

pub fn diagonal(value: F64) -> Block { Block.identity() * value }

// The matrix that takes v to `a * b.dot(v)`.
pub fn outer(a: Vector, b: Vector) -> Block { Block { x: a * b.x, y: a * b.y, z: a * b.z } }
