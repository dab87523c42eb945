// The honeycomb of places where a dab can go.
import ../noise { wobble }
import ./point { Point, Rect }

const left = -350.0
const top = -200.0
const row_height = 0.866
const columns = 700
const rows = 490

pub const cell_count = columns * rows

pub const bounds = Rect { left, top, right: left + columns, bottom: top + rows * row_height }

pub type Cell = Int where 0 <= it < cell_count

fn row_at(y: F64) -> Int { ((y - top) / row_height + 0.5).to_int_clamped(0, rows - 1) }
fn indent(row: Int) -> F64 { left + F64(row % 2) / 2.0 }
fn column_at(x: F64, row: Int) -> Int { (x - indent(row) + 0.5).to_int_clamped(0, columns - 1) }

pub fn cell_at(point: Point) -> Cell {
  row = row_at(point.y)
  row * columns + column_at(point.x, row)
}

// Each is a little off true, as a hand would leave it.
pub fn center_of(cell: Cell) -> Point {
  row = cell / columns
  Point(
    indent(row) + F64(cell % columns) + 0.025 * wobble(cell, 3),
    top + F64(row) * row_height + 0.025 * wobble(cell, 4),
  )
}

pub fn cells_in(area: Rect) -> List<Cell> {
  var cells = List<Cell>()
  for row in row_at(area.top)..=row_at(area.bottom) {
    for column in column_at(area.left, row)..=column_at(area.right, row) {
      cells.push(row * columns + column)
    }
  }

  cells
}

test "a cell is found from its center" (cell: Cell) {
  expect cell_at(center_of(cell)) == cell
  expect cells_in(Rect.around(center_of(cell), 0.0)) == [cell]
}
