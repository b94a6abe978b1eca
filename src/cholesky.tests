import ./dissection
import ./geometry { outer }
import ./swatches { noise }

// Joins pairs of points by random springs, and each point to the ground, which makes the matrix
// positive definite.
fn network(size: Size, links: [(Size, Size)]) -> Matrix {
  var matrix = Matrix(size)
  for point in 0..size { matrix.add(point, point, diagonal(0.1)) }
  directions = noise(2 * links.size, 1, 1.0)
  for at, (from, to) in links {
    if from == to { continue }
    (first, second) = (directions[2 * at], directions[2 * at + 1])
    matrix.add(from, from, outer(first, first))
    matrix.add(to, to, outer(second, second))
    matrix.add(from, to, outer(first, second))
  }

  matrix
}

fn expect_solution(matrix: Matrix, positions: [Vector], unknowns: [Size]) {
  fronts = dissection.plan(matrix, positions, unknowns)
  factored = factor(matrix, fronts) else panic("it's positive definite")
  forces = noise(positions.size, 2, 1.0)
  motion = factored.solve(forces)
  for point, force in matrix.times(motion) {
    if unknowns.has(point) {
      expect (force - forces[point]).length() < 1e-10
    } else {
      expect motion[point] == Vector.zero()
    }
  }
}

type Point = Int where 0 <= it < 30

test "solves any network" (links: List<(Point, Point)>, fixed: List<Point>) {
  unknowns = List.filled_by(30, point => Size(point)).filter(point => not fixed.has(point))
  matrix = network(30, links.map(((from, to)) => (Size(from), Size(to))))
  expect_solution(matrix, noise(30, 3, 1.0), unknowns)
}

test "solves a sheet that takes many cuts, and a system with no unknowns" {
  sheet = swatches.grid(14, 11)
  matrix = network(180, sheet.sides().map(side => (side.from, side.to)))
  expect_solution(matrix, sheet.points, List.filled_by(each(0, 170), point => Size(point)))
}

test "refuses a matrix that isn't positive definite" {
  var matrix = network(20, List.filled_by(19, point => (Size(point), Size(point + 1))))
  point = each(0, 10, 19)
  direction = each(vector(1.0, 0.0, 0.0), vector(0.0, 1.0, 0.0), vector(0.0, 0.0, 1.0))
  matrix.add(point, point, outer(direction, direction) * each(-3.0, F64.nan()))
  fronts = dissection.plan(matrix, noise(20, 3, 1.0), List.filled_by(20, at => Size(at)))
  expect factor(matrix, fronts) is none
}
