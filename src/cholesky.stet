// Solves a sparse system by factoring its matrix as L times L's transpose, a front at a time.
import parallel
import ./dissection { Front }
import ./geometry { Block, Vector, diagonal, vector }
import ./sparse { Matrix }

// The lower triangle of a dense matrix, as its rows.
type Rows = List<List<Block>>

// For each front, the columns of L for its own points. The blocks on the diagonal are inverted.
pub type Factor { fronts: [Front], columns: List<Rows> }

// Factors one block and inverts the factor. Returns none unless it's positive definite.
fn inverse_root(block: Block) -> Block? {
  xx = block.x.x.sqrt()
  (yx, zx) = (block.x.y / xx, block.x.z / xx)
  yy = (block.y.y - yx * yx).sqrt()
  zy = (block.y.z - zx * yx) / yy
  zz = (block.z.z - zx * zx - zy * zy).sqrt()
  if not (xx > 0.0 and yy > 0.0 and zz > 0.0) { return none }
  Block {
    x: vector(1.0, -yx / yy, (yx * zy / yy - zx) / zz) / xx,
    y: vector(0.0, 1.0, -zy / zz) / yy,
    z: vector(0.0, 0.0, 1.0) / zz,
  }
}

// A block as three columns, each padded to fill a vector register. The last lane is ignored.
type Lanes = [[F64; 4]; 3]

inline fn add_outer(edit sum: Lanes, a: Vector, b: Vector) {
  column = [a.x, a.y, a.z, 0.0]
  for lane in 0..4 { sum[0][lane] = column[lane].mul_add(b.x, sum[0][lane]) }
  for lane in 0..4 { sum[1][lane] = column[lane].mul_add(b.y, sum[1][lane]) }
  for lane in 0..4 { sum[2][lane] = column[lane].mul_add(b.z, sum[2][lane]) }
}

inline fn to_block(lanes: Lanes) -> Block {
  Block {
    x: vector(lanes[0][0], lanes[0][1], lanes[0][2]),
    y: vector(lanes[1][0], lanes[1][1], lanes[1][2]),
    z: vector(lanes[2][0], lanes[2][1], lanes[2][2]),
  }
}

// Returns the sum of each block of `left` times the transpose of the one in `right`. Most of a run
// is spent here. It keeps three sums so that one addition needn't wait for another.
inline fn dot(left: [Block], right: [Block]) -> Block {
  require left.size == right.size

  var x = [[0.0; 4]; 3], y = [[0.0; 4]; 3], z = [[0.0; 4]; 3]
  for k in 0..left.size {
    add_outer(edit x, left[k].x, right[k].x)
    add_outer(edit y, left[k].y, right[k].y)
    add_outer(edit z, left[k].z, right[k].z)
  }

  to_block(x) + to_block(y) + to_block(z)
}

// Turns the first `own` columns into L's, and the rest into what's left for the later points.
// Returns false if the matrix isn't positive definite.
simd fn eliminate(edit rows: Rows, own: Size) -> Bool {
  for i in 0..rows.size {
    for j in 0..=i {
      done = min(j, own)
      block = rows[i][j] - dot(rows[i][..done], rows[j][..done])
      rows[i][j] = if j >= own {
        block
      } else if j < i {
        block.times(rows[j][j].transpose())
      } else {
        inverse_root(block) else return false
      }
    }
  }

  true
}

// What eliminating a front and all those below it gives: their columns of L, in the order of the
// fronts, and what they leave to be added to the later points' entries.
data Branch { columns: List<Rows>, later: List<Size>, remainder: Rows }

// Returns the dense matrix of a front: its own points' entries, and what its children left.
fn gather(matrix: Matrix, front: Front, children: [Branch]) -> Rows {
  var rows = List.filled_by(front.points.size, i => List.filled(i + 1, diagonal(0.0)))
  var places = Map<Size, Size>()
  for place, point in front.points { places[point] = place }
  for j, point in front.points[..front.own] {
    for entry in matrix.rows[point] {
      if places.get(entry.column) is some(i) and i >= j { rows[i][j] = entry.block.transpose() }
    }
  }

  for child in children {
    targets = child.later.map(point => places.get(point) else panic("the plan lists it"))
    for i, row in child.remainder {
      for j, block in row { rows[targets[i]][targets[j]] += block }
    }
  }

  rows
}

data NotPositiveDefinite {}

// The halves on each side of a seam don't touch, so they're factored on separate cores.
fn factor_branch(matrix: Matrix, fronts: [Front], top: Size) -> Branch fails NotPositiveDefinite {
  front = fronts[top]
  children = parallel.map(front.children, child => factor_branch(matrix, fronts, child))
  var rows = gather(matrix, front, children)
  if not eliminate(edit rows, front.own) { fail NotPositiveDefinite {} }

  var columns = List<Rows>()
  for child in take children { columns.append(take child.columns) }
  columns.push(rows.map(row => copy row[..min(row.size, front.own)]))
  Branch {
    columns,
    later: copy front.points[front.own..],
    remainder: rows[front.own..].map(row => copy row[front.own..]),
  }
}

// Returns none if the matrix isn't positive definite.
pub fn factor(matrix: Matrix, fronts: [Front]) -> Factor? {
  from fronts

  whole = factor_branch(matrix, fronts, fronts.size - 1) catch _ { return none }
  Factor { fronts, columns: take whole.columns }
}

// Returns the motion of the unknown points that these forces on them would cause, and zero for the
// other points.
pub fn Factor.solve(self, forces: [Vector]) -> List<Vector> {
  var motion = List.filled(forces.size, Vector.zero())
  for front in @fronts {
    for point in front.points[..front.own] { motion[point] = forces[point] }
  }

  for index, front in @fronts {
    for i, row in @columns[index] {
      var value = motion[front.points[i]]
      for j in 0..min(i, front.own) { value -= row[j].apply(motion[front.points[j]]) }
      motion[front.points[i]] = if i < front.own { row[i].apply(value) } else { value }
    }
  }

  for index, front in reverse @fronts {
    for i, row in reverse @columns[index] {
      var value = motion[front.points[i]]
      if i < front.own { value = row[i].transpose().apply(value) }
      motion[front.points[i]] = value
      for j in 0..min(i, front.own) { motion[front.points[j]] -= row[j].transpose().apply(value) }
    }
  }

  motion
}
