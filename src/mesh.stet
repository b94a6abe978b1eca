// A mesh of triangles. Code counts points and triangles from 0, and the user counts them from 1.
import ./geometry { Vector }

// The points at a triangle's corners. Their order says which side is its face.
pub type Triangle = [Size; 3]

pub data Mesh { points: List<Vector>, triangles: List<Triangle> }
