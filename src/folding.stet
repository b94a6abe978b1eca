// Each edge between two triangles is a hinge, whose energy is stiffness * fold^2 / 2.
//
// The fold is 2 tan(angle / 2). That's close to the angle while it's small, but grows without limit
// as the triangles close up, which keeps one from being pressed through the other.
import ./geometry { Shape, Vector }

pub data Hinge {
  points: [Size; 4],  // the edge's two ends, and then each triangle's apex
  flat: [Vector; 3],  // from the first of those to the others, in the flat pattern
  stiffness: F64,     // N m
  triangle: Size,     // one of the two, to name in messages
}

// One of a hinge's triangles.
data Wing {
  outward: Vector,  // the direction from the edge to the apex
  normal: Vector,   // the direction in which the apex moves as the wing turns about the edge
  height: F64,
  foot: F64,  // how far along the edge the apex is, as a fraction of it
}

fn Wing.new(edge: Vector, to_apex: Vector) -> Wing {
  foot = to_apex.dot(edge) / edge.length_squared()
  rise = to_apex - edge * foot
  height = rise.length()
  outward = rise / height
  Wing { outward, normal: edge.cross(outward) / edge.length(), height, foot }
}

// A hinge in one shape.
data Pose { edge: Vector, left: Wing, right: Wing }

fn Hinge.pose(self, shape: Shape) -> Pose {
  origin = shape[@points[0]]
  edge = @flat[0] + (shape[@points[1]] - origin)
  Pose {
    edge,
    left: Wing(edge, @flat[1] + (shape[@points[2]] - origin)),
    right: Wing(edge, @flat[2] + (shape[@points[3]] - origin)),
  }
}

// This is 2 sin / (1 + cos), in a form that stays accurate as the hinge closes.
fn Pose.fold(self) -> F64 {
  -4.0 * @left.normal.dot(@right.outward) / (@left.outward - @right.outward).length_squared()
}

// Returns the derivative of the angle by the position of each of the hinge's points.
fn Pose.angle_gradient(self) -> [Vector; 4] {
  left = @left.normal / -@left.height
  right = @right.normal / @right.height
  [
    left * (@left.foot - 1.0) + right * (@right.foot - 1.0),
    left * -@left.foot - right * @right.foot,
    left,
    right,
  ]
}

pub fn Hinge.fold(self, shape: Shape) -> F64 { @pose(shape).fold() }

pub fn Hinge.energy(self, shape: Shape) -> F64 {
  fold = @fold(shape)
  0.5 * @stiffness * fold * fold
}

// The derivative of the energy by the angle.
fn Hinge.moment(self, fold: F64) -> F64 { @stiffness * fold * (1.0 + 0.25 * fold * fold) }

pub fn Hinge.add_forces(self, shape: Shape, edit forces: [Vector]) {
  pose = @pose(shape)
  moment = @moment(pose.fold())
  for k, gradient in pose.angle_gradient() { forces[@points[k]] -= gradient * moment }
}
