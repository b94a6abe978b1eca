// Vectors in space. Lengths are in meters, and z points up.
import vectors

pub type Vector = vectors.Vec3<F64>

pub fn vector(x: F64, y: F64, z: F64) -> Vector { vectors.vec3(x, y, z) }
