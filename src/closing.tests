import math
import ./geometry { vector }
import ./swatches { noise }

fn folded(angle: F64) -> Arms {
  Arms {
    edge: vector(1.0, 0.0, 0.0),
    left: vector(0.3, 1.0, 0.0),
    right: vector(0.6, -angle.cos(), angle.sin()),
  }
}

fn Arms.moved(self, motions: [geometry.Vector], moment: F64) -> Arms {
  Arms {
    edge: @edge + motions[0] * moment,
    left: @left + motions[1] * moment,
    right: @right + motions[2] * moment,
  }
}

// The angle from one triangle to the other, about the edge. It's 0 when they touch.
fn Arms.gap(self) -> F64 {
  (left, right) = (@edge.cross(@left), @edge.cross(@right))
  (left.cross(right).dot(@edge) / @edge.length()).atan2(left.dot(right))
}

test "agrees with watching the hinge through the step" (seed: u16) {
  for trial in 0..50 {
    motions = noise(4, Int(seed) * 50 + trial, 1.5)
    before = folded(motions[3].x * math.pi / 1.5)
    gaps = List.filled_by(201, at => before.moved(motions, F64(at) / 200.0).gap())
    is_open = stays_open(before, before.moved(motions, 1.0))

    // Where the gap jumps, a triangle has all but collapsed, and watching can't tell.
    changes = List.filled_by(200, at => (gaps[at + 1] - gaps[at]).abs())
    if List
        .filled_by(200, at => at)
        .any(at => changes[at] < 0.1 and gaps[at] * gaps[at + 1] < 0.0) {
      expect not is_open
    } else if gaps.all(gap => gap.abs() > 0.1) and changes.all(change => change.cos() > 0.995) {
      expect is_open
    }
  }
}

test "a hinge that's nearly closed may still turn as a whole" {
  before = folded(each(179.99, -179.99).to_radians())
  turn = each(0.01, 0.5)
  motions = [before.edge, before.left, before.right].map(arm => vector(1.0, 2.0, 3.0).cross(arm))
  expect stays_open(before, before.moved(motions, turn))
}

test "a hinge that ends up closed, or nowhere, doesn't stay open" {
  before = folded(2.0)
  expect not stays_open(before, Arms { ..before, right: before.left * each(1.0, F64.nan()) })
}
