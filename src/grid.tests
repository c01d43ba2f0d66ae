import ./shapes

fn cells_touched(from: Cell, to: Cell) -> List<Cell> {
  var cells = List<Cell>()
  for row in min(from.row, to.row)..=max(from.row, to.row) {
    (first, last) = Line { from, to }.columns_in(row)
    for column in first..=last by 2 { cells.push(Cell { row, column }) }
  }

  cells
}

// The rows and columns of the cells that are touched on the way from row 0 and column 1.
fn touched_on_way_to(row: Int, column: Int) -> List<(Int, Int)> {
  cells_touched(Cell { row: 0, column: 1 }, Cell { row, column }).map(it => (it.row, it.column))
}

test "a line to a neighbor touches no other cell" {
  from = Cell { row: 0, column: 1 }
  for to in from.neighbors() { expect cells_touched(from, to) == [from, to].sorted() }
}

test "a line along an edge touches the cells on both sides" {
  expect touched_on_way_to(2, 1) == [(0, 1), (1, 0), (1, 2), (2, 1)]
}

test "a line through a corner touches all three cells there" {
  expect touched_on_way_to(2, 5) == [(0, 1), (0, 3), (1, 2), (1, 4), (2, 3), (2, 5)]
}

type Steps = Int where -100 <= it <= 100

test "a line touches the cells that a plain version finds" (
  start: Position,
  north: Steps,
  east: Steps,
) {
  from = start.cell()
  to = Cell { row: from.row + north, column: from.column + 2 * east + north % 2 }
  expect cells_touched(from, to) == shapes.touched(from, to)
}

test "so does every short line" {
  from = Cell { row: -1, column: 0 }
  for north in -8..=8 {
    for east in -8..=8 {
      to = Cell { row: from.row + north, column: 2 * east + north % 2 }
      expect cells_touched(from, to) == shapes.touched(from, to)
    }
  }
}

// The heading and length of a line that starts at this latitude, and goes so many rows and columns.
fn course(latitude: Latitude, rows: Int, columns: Int) -> (Int, Int) {
  from = Position { latitude, longitude: -60 }.cell()
  line = Line { from, to: Cell { row: from.row + rows, column: from.column + columns } }
  (line.heading(), line.length())
}

test "a heading is clockwise from north" {
  expect course(-3.14, 2, 0) == (0, 111)
  expect course(-3.14, 1, 1) == (27, 62)
  expect course(-3.14, 0, 2) == (90, 55)
  expect course(-3.14, -1, 1) == (153, 62)
  expect course(-3.14, -2, 0) == (180, 111)
  expect course(-3.14, -1, -1) == (207, 62)
  expect course(-3.14, 0, -2) == (270, 55)
  expect course(-3.14, 1, -1) == (333, 62)
}

test "a heading that's just west of north is 0, and never 360" {
  expect course(-3.14, 99, -1) == (0, 5_495)
  expect course(-3.14, 49, -1) == (359, 2_720)
}

test "a degree of longitude is as long as it is at the line's middle latitude" {
  expect course(0, 0, 200) == (90, 5_550)
  expect course(60, 0, 200) == (90, 2_775)
  expect course(-60, 0, 200) == (90, 2_775)

  // By the latitude of its start this would be 3,140 m, and by that of its end, the next 3,727 m.
  expect course(60, 40, 160) == (45, 3_139)
  expect course(45, 30, 170) == (63, 3_728)
}
