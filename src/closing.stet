// Decides whether a hinge closes during a step, so that one triangle would go through the other.
//
// A hinge is closed when its four points are in one plane, and its apexes are on the same side of
// its edge. As the points move in straight lines, each of those is decided by the sign of a
// polynomial in time. A polynomial has one sign throughout if all its Bernstein coefficients do.
import ./folding { Arms }

// A hinge that comes so near to closing that this many halvings of the step can't tell is taken to
// close.
const max_halvings = 10

// Returns true only if the hinge is open all the way. Each test is one that a NaN fails.
fn is_plainly_open(ends: [Arms; 2]) -> Bool {
  // These are the coefficients, apart from positive factors.
  var volume = [0.0; 4], same_side = [0.0; 5]
  for i in 0..2 {
    for j in 0..2 {
      left_face = ends[i].edge.cross(ends[j].left)
      for k in 0..2 {
        volume[i + j + k] += left_face.dot(ends[k].right)
        for m in 0..2 {
          same_side[i + j + k + m] += left_face.dot(ends[m].edge.cross(ends[k].right))
        }
      }
    }
  }

  same_side.all(x => x < 0.0) or volume.all(x => x < 0.0) or volume.all(x => x > 0.0)
}

pub fn stays_open(before: Arms, after: Arms, halvings: Size = max_halvings) -> Bool {
  if is_plainly_open([before, after]) { return true }
  if halvings == 0 { return false }

  middle = Arms {
    edge: before.edge.mix(after.edge, 0.5),
    left: before.left.mix(after.left, 0.5),
    right: before.right.mix(after.right, 0.5),
  }

  stays_open(before, middle, halvings - 1) and stays_open(middle, after, halvings - 1)
}
