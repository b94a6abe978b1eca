import ./geometry { diagonal, vector }
import ./mesh { Mesh }
import ./swatches { grid, moved, tilted }

// Plans to solve for every point of some sheets, which may be in the same place but aren't joined.
fn plan_for(sheets: [Mesh]) -> List<Front> {
  var matrix = Matrix(sheets.sum(sheet => sheet.points.size)), positions = List<Vector>()
  for sheet in sheets {
    first = positions.size
    for side in sheet.sides() {
      matrix.add(first + side.from, first + side.to, diagonal(1.0))
    }

    positions.extend(sheet.points)
  }

  plan(matrix, positions, List.filled_by(positions.size, point => Size(point)))
}

// The time that it takes to factor a matrix by this plan is about in proportion to this.
fn work(fronts: [Front]) -> Int { fronts.sum(front => front.own * front.points.size.pow(2)) }

// Tilts a sheet about two axes.
fn skewed(mesh: Mesh, first: F64, second: F64) -> Mesh {
  tilted(moved(tilted(mesh, first), p => vector(p.y, p.z, p.x)), second)
}

test "a sloping stack of plies is no more work than each by itself" {
  ply = skewed(grid(20, 20, 0.015), 20.0, 37.0)
  stack = List.filled_by(12, layer => moved(ply, p => p + vector(0.0, 0.0, 0.001 * F64(layer))))
  expect work(plan_for(stack)) <= 12 * work(plan_for([ply]))
}

type Cells = Int where 1 <= it <= 8
data Placing { columns: Cells, rows: Cells, turns: (u8, u8), centimeters_along: u8 }

test "pieces are no more work together than by themselves, wherever they lie" (
  placings: List<Placing>,
) {
  sheets = placings.map(placing => {
    sheet = skewed(grid(placing.columns, placing.rows), F64(placing.turns.0), F64(placing.turns.1))
    moved(sheet, p => p + vector(0.01 * F64(placing.centimeters_along), 0.0, 0.0))
  })

  expect work(plan_for(sheets)) <= sheets.sum(sheet => work(plan_for([sheet])))
}
