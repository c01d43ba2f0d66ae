// Works out which cells a leg touches from README.md's words, with none of the server's code.
import ./grid { Cell }

// Whether the line between two centers meets a cell. It does unless the cell lies wholly beyond its
// ends, or has all four corners on one side of it. Lengths are in half cells.
fn meets(from: Cell, to: Cell, cell: Cell) -> Bool {
  (east, north) = (to.column - from.column, 2 * (to.row - from.row))
  (x, y) = (cell.column - from.column, 2 * (cell.row - from.row))
  if x + 1 < min(east, 0) or x - 1 > max(east, 0) { return false }
  if y + 1 < min(north, 0) or y - 1 > max(north, 0) { return false }
  corners = [(x - 1, y - 1), (x - 1, y + 1), (x + 1, y - 1), (x + 1, y + 1)]
  sides = corners.map(corner => east * corner.1 - north * corner.0)
  sides.any(side => side <= 0) and sides.any(side => side >= 0)
}

// From south to north, and then from west to east.
pub fn touched(from: Cell, to: Cell) -> List<Cell> {
  var cells = List<Cell>()
  for row in min(from.row, to.row) - 1..=max(from.row, to.row) + 1 {
    for column in min(from.column, to.column) - 2..=max(from.column, to.column) + 2 {
      cell = Cell { row, column }
      if (row + column).floor_mod(2) == 1 and meets(from, to, cell) { cells.push(cell) }
    }
  }

  cells
}
