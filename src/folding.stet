// Each edge between two triangles is a hinge. Its bend, which bending.stet turns into energy, is
// how much its fold has changed from the pattern's.
//
// The fold is 2 tan(angle / 2). That's close to the angle while it's small, but grows without limit
// as the triangles close up, which keeps one from being pressed through the other.
import ./geometry { Block, Shape, Vector, outer }
import ./mesh { Mesh, Side }
import ./sparse { Matrix }

pub data Hinge {
  points: [Size; 4],     // the edge's two ends, and then each triangle's apex
  triangles: [Size; 2],  // the left and the right
  flat: Arms,            // in the flat pattern
  flat_fold: F64,        // the fold that rounded coordinates leave in the pattern
}

fn Hinge.new(mesh: Mesh, left: Side, right: Side) -> Hinge {
  origin = mesh.points[left.from]
  flat = Arms {
    edge: mesh.points[left.to] - origin,
    left: mesh.points[left.apex] - origin,
    right: mesh.points[right.apex] - origin,
  }

  Hinge {
    points: [left.from, left.to, left.apex, right.apex],
    triangles: [left.triangle, right.triangle],
    flat,
    flat_fold: flat.fold(),
  }
}

pub fn make_hinges(mesh: Mesh, edges: [List<Side>]) -> List<Hinge> {
  edges.filter_map(sides => if sides is [left, right] { Hinge(mesh, left, right) } else { none })
}

// Returns the left side and the right. In a pattern, they run opposite ways along their edge.
pub fn Hinge.sides(self) -> [Side; 2] {
  [from, to, left_apex, right_apex] = @points
  [
    Side { triangle: @triangles[0], from, to, apex: left_apex },
    Side { triangle: @triangles[1], from: to, to: from, apex: right_apex },
  ]
}

// The one of its two triangles that's named in messages.
pub fn Hinge.triangle(self) -> Size { @triangles[1] }

// One of a hinge's triangles.
data Wing {
  outward: Vector,  // the direction from the edge to the apex
  normal: Vector,   // the direction in which the apex moves as the wing turns about the edge
  height: F64,
  foot: F64,  // how far along the edge the apex is, as a fraction of it
}

fn Wing.new(edge: Vector, to_apex: Vector) -> Wing {
  foot = to_apex.dot(edge) / edge.length_squared()
  rise = to_apex - edge * foot
  height = rise.length()
  outward = rise / height
  Wing { outward, normal: edge.cross(outward) / edge.length(), height, foot }
}

// From a hinge's first point to the others.
pub data Arms { edge: Vector, left: Vector, right: Vector }

pub fn Hinge.arms(self, shape: Shape) -> Arms {
  origin = shape[@points[0]]
  Arms {
    edge: @flat.edge + (shape[@points[1]] - origin),
    left: @flat.left + (shape[@points[2]] - origin),
    right: @flat.right + (shape[@points[3]] - origin),
  }
}

// A hinge in one shape.
data Pose { edge: Vector, left: Wing, right: Wing }

fn Pose.new(arms: Arms) -> Pose {
  Arms { edge, left, right } = arms
  Pose { edge, left: Wing(edge, left), right: Wing(edge, right) }
}

fn Hinge.pose(self, shape: Shape) -> Pose { Pose(@arms(shape)) }

// This is 2 sin / (1 + cos), in a form that stays accurate as the hinge closes.
fn Pose.fold(self) -> F64 {
  -4.0 * @left.normal.dot(@right.outward) / (@left.outward - @right.outward).length_squared()
}

// The hinge's angle is the right wing's turn about the edge, less the left wing's. This returns how
// much of each point's motion turns each wing: all of its apex's, less a share of each end's.
fn Pose.levers(self, k: Size) -> (F64, F64) {
  left = [@left.foot - 1.0, -@left.foot, 1.0, 0.0]
  right = [@right.foot - 1.0, -@right.foot, 0.0, 1.0]
  (left[k] / @left.height, right[k] / @right.height)
}

// Returns the derivative of the angle by the position of the hinge's point k.
fn Pose.angle_gradient(self, k: Size) -> Vector {
  (left, right) = @levers(k)
  @right.normal * right - @left.normal * left
}

// Returns the second derivative of a wing's turn, by the positions of two points. Each comes with
// its lever on the wing, and with how much its motion swings the edge.
fn Wing.turn_hessian(self, axis: Vector, levers: (F64, F64), swings: (F64, F64)) -> Block {
  twist = outer(@outward, @normal) + outer(@normal, @outward)
  twist * -(levers.0 * levers.1 + 0.5 * swings.0 * swings.1)
    - outer(axis, @normal) * (levers.0 * swings.1)
    - outer(@normal, axis) * (swings.0 * levers.1)
}

// Returns the second derivative of the angle by the positions of the hinge's points j and k.
fn Pose.angle_hessian(self, j: Size, k: Size) -> Block {
  reciprocal = 1.0 / @edge.length()
  axis = @edge * reciprocal
  swings = [-reciprocal, reciprocal, 0.0, 0.0]
  ((left_j, right_j), (left_k, right_k)) = (@levers(j), @levers(k))
  @right.turn_hessian(axis, (right_j, right_k), (swings[j], swings[k]))
    - @left.turn_hessian(axis, (left_j, left_k), (swings[j], swings[k]))
}

pub fn Arms.fold(self) -> F64 { Pose(self).fold() }

pub fn Hinge.fold(self, shape: Shape) -> F64 { @pose(shape).fold() }

// For a hinge that's nearly shut, this is the angle between its triangles.
pub fn Hinge.gap(self, shape: Shape) -> F64 {
  pose = @pose(shape)
  (pose.left.outward - pose.right.outward).length()
}

pub fn Hinge.bend(self, shape: Shape) -> F64 { @fold(shape) - @flat_fold }

// The derivative of the fold by the angle.
fn fold_slope(fold: F64) -> F64 { 1.0 + 0.25 * fold * fold }

// Returns the derivative of the bend by the position of each point.
pub fn Hinge.bend_gradients(self, shape: Shape) -> [Vector; 4] {
  pose = @pose(shape)
  slope = fold_slope(pose.fold())
  var gradients = [Vector.zero(); 4]
  for k in 0..4 { gradients[k] = pose.angle_gradient(k) * slope }
  gradients
}

// Adds the second derivative of the bend, times the moment that resists it.
pub fn Hinge.add_stiffness(self, shape: Shape, moment: F64, edit matrix: Matrix) {
  pose = @pose(shape)
  fold = pose.fold()
  for j in 0..4 {
    for k in 0..=j {
      block = outer(pose.angle_gradient(j), pose.angle_gradient(k)) * (0.5 * fold)
        + pose.angle_hessian(j, k)
      matrix.add(@points[j], @points[k], block * (moment * fold_slope(fold)))
    }
  }
}
