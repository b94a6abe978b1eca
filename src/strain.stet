// Finds where a shape is stretched most, for the summary.
import ./cloth { Cloth }
import ./geometry { Shape }

// Bounds the strain that could come just from rounding the coordinates of a triangle's corners.
fn rounding_error(cloth: Cloth, shape: Shape, triangle: Size) -> F64 {
  mesh = cloth.mesh
  reach = mesh.triangles[triangle].sum(point => mesh.points[point].length() + shape[point].length())
  4.0 * F64.epsilon() * reach / mesh.least_height(triangle)
}

// Returns the largest strain and the lowest triangle that has it, or none if no strain is above
// zero. Rounding error neither counts as strain nor breaks a tie.
pub fn greatest(cloth: Cloth, shape: Shape) -> (F64, Size)? {
  strains = cloth.membranes.map(membrane => membrane.strain(shape))
  errors = List.filled_by(strains.size, triangle => rounding_error(cloth, shape, triangle))
  stretched = List.filled_by(strains.size, at => Size(at)).filter(at => strains[at] > errors[at])
  most = try stretched.max_by(at => strains[at])
  lowest = stretched.first_where(at => strains[most] - strains[at] <= errors[most] + errors[at])
  (strains[most], lowest else panic("it ties with itself"))
}
