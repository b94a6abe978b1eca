// A symmetric matrix with a block for each pair of points that act on each other.
import ./geometry { Block, Vector }

pub data Entry { column: Size, block: Block }

pub type Matrix { pub readonly rows: List<List<Entry>> }

pub fn Matrix.new(size: Size) -> Matrix { Matrix { rows: List.filled(size, List<Entry>()) } }

fn add_entry(edit row: List<Entry>, column: Size, block: Block) {
  if row.find_where(entry => entry.column == column) is some(at) {
    row[at].block += block
  } else {
    row.push(Entry { column, block })
  }
}

// Adds a block, and its mirror image if it's off the diagonal.
pub fn Matrix.add(edit self, row: Size, column: Size, block: Block) {
  add_entry(edit @rows[row], column, block)
  if row != column { add_entry(edit @rows[column], row, block.transpose()) }
}

pub fn Matrix.times(self, vectors: [Vector]) -> List<Vector> {
  @rows.map(row => {
    var sum = Vector.zero()
    for entry in row { sum += entry.block.apply(vectors[entry.column]) }
    sum
  })
}
