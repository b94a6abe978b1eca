// Solves a sparse system by factoring its matrix as L times L's transpose, a front at a time.
import ./dissection { Front }
import ./geometry { Block, Vector, diagonal, vector }
import ./sparse { Matrix }

// The lower triangle of a dense matrix, as its rows.
type Rows = List<List<Block>>

// For each front, the columns of L for its own points. The blocks on the diagonal are inverted.
pub type Factor { fronts: [Front], columns: List<Rows> }

// Factors one block and inverts the factor. Returns none unless it's positive definite.
fn inverse_root(block: Block) -> Block? {
  xx = block.x.x.sqrt()
  (yx, zx) = (block.x.y / xx, block.x.z / xx)
  yy = (block.y.y - yx * yx).sqrt()
  zy = (block.y.z - zx * yx) / yy
  zz = (block.z.z - zx * zx - zy * zy).sqrt()
  if not (xx > 0.0 and yy > 0.0 and zz > 0.0) { return none }
  Block {
    x: vector(1.0, -yx / yy, (yx * zy / yy - zx) / zz) / xx,
    y: vector(0.0, 1.0, -zy / zz) / yy,
    z: vector(0.0, 0.0, 1.0) / zz,
  }
}

// Returns the sum of each block of `left` times the transpose of the one in `right`.
fn dot(left: [Block], right: [Block]) -> Block {
  require left.size == right.size

  var sum = diagonal(0.0)
  for k in 0..left.size { sum += left[k].times(right[k].transpose()) }
  sum
}

// Turns the first `own` columns into L's, and the rest into what's left for the later points.
// Returns false if the matrix isn't positive definite.
fn eliminate(edit rows: Rows, own: Size) -> Bool {
  for i in 0..rows.size {
    for j in 0..=i {
      done = min(j, own)
      block = rows[i][j] - dot(rows[i][..done], rows[j][..done])
      rows[i][j] = if j >= own {
        block
      } else if j < i {
        block.times(rows[j][j].transpose())
      } else {
        inverse_root(block) else return false
      }
    }
  }

  true
}

// Returns the dense matrix of a front: its own points' entries, and what its children left.
fn gather(matrix: Matrix, fronts: [Front], front: Front, remainders: [Rows]) -> Rows {
  var rows = List.filled_by(front.points.size, i => List.filled(i + 1, diagonal(0.0)))
  var places = Map<Size, Size>()
  for place, point in front.points { places[point] = place }
  for j, point in front.points[..front.own] {
    for entry in matrix.rows[point] {
      if places.get(entry.column) is some(i) and i >= j { rows[i][j] = entry.block.transpose() }
    }
  }

  for child in front.children {
    later = fronts[child].points[fronts[child].own..]
    targets = later.map(point => places.get(point) else panic("a front has its children's points"))
    for i, row in remainders[child] {
      for j, block in row { rows[targets[i]][targets[j]] += block }
    }
  }

  rows
}

// Returns none if the matrix isn't positive definite.
pub fn factor(matrix: Matrix, fronts: [Front]) -> Factor? {
  from fronts

  var columns = List<Rows>(), remainders = List<Rows>()
  for front in fronts {
    var rows = gather(matrix, fronts, front, remainders)
    for child in front.children { remainders[child] = [] }
    if not eliminate(edit rows, front.own) { return none }
    remainders.push(rows[front.own..].map(row => copy row[front.own..]))
    columns.push(rows.map(row => copy row[..min(row.size, front.own)]))
  }

  Factor { fronts, columns }
}

// Returns the motion of the unknown points that these forces on them would cause, and zero for the
// other points.
pub fn Factor.solve(self, forces: [Vector]) -> List<Vector> {
  var motion = List.filled(forces.size, Vector.zero())
  for front in @fronts {
    for point in front.points[..front.own] { motion[point] = forces[point] }
  }

  for index, front in @fronts {
    for i, row in @columns[index] {
      var value = motion[front.points[i]]
      for j in 0..min(i, front.own) { value -= row[j].apply(motion[front.points[j]]) }
      motion[front.points[i]] = if i < front.own { row[i].apply(value) } else { value }
    }
  }

  for index, front in reverse @fronts {
    for i, row in reverse @columns[index] {
      var value = motion[front.points[i]]
      if i < front.own { value = row[i].transpose().apply(value) }
      motion[front.points[i]] = value
      for j in 0..min(i, front.own) { motion[front.points[j]] -= row[j].transpose().apply(value) }
    }
  }

  motion
}
