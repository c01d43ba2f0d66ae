// Divides the map into cells about 55 m square, laid like bricks. In a plain grid, a slanting track
// can pass from one cell to another at a corner, and a route that did that could slip between two
// shoals. Bricks that touch always share an edge.

part proofs/grid

pub type Degrees = Decimal(9)
pub type Latitude = Degrees where -90 <= it <= 90
pub type Longitude = Degrees where -180 <= it <= 180
pub data Position { latitude: Latitude, longitude: Longitude }

const half_cell = 250_000  // in billionths of a degree
const meters_per_degree = 111_000.0

// A row is a whole cell high. The column is the longitude of the cell's center in half cells, so
// it's odd in even rows and even in odd ones.
pub data Cell { row: Int, column: Int }
pub Cell is Ordered

pub fn Position.cell(self) -> Cell {
  // The position is within half a cell of the center.
  claim 0 <= @latitude.units - 2 * result.row * half_cell < 2 * half_cell
  claim -half_cell <= @longitude.units - result.column * half_cell < half_cell
  claim (result.row + result.column).floor_mod(2) == 1

  row = @latitude.units.floor_div(2 * half_cell)
  shift = row.floor_mod(2)
  brick = (@longitude.units - shift * half_cell).floor_div(2 * half_cell)
  Cell { row, column: 2 * brick + shift + 1 }
}

// Whether two cells share an edge.
pub spec fn touches(a: Cell, b: Cell) -> Bool {
  rows = a.row - b.row
  columns = a.column - b.column
  (rows == 0 and (columns == 2 or columns == -2))
    or ((rows == 1 or rows == -1) and (columns == 1 or columns == -1))
}

pub fn Cell.neighbors(self) -> [Cell; 6] {
  claim every other: Cell { result.has(other) == touches(self, other) }

  [
    Cell { row: @row, column: @column - 2 },
    Cell { row: @row, column: @column + 2 },
    Cell { row: @row - 1, column: @column - 1 },
    Cell { row: @row - 1, column: @column + 1 },
    Cell { row: @row + 1, column: @column - 1 },
    Cell { row: @row + 1, column: @column + 1 },
  ]
}

// A boat that takes a sounding every half cell leaves an unbroken chain, whatever its heading.
pub proof fn close_soundings_connect(a: Position, b: Position) {
  require -half_cell <= a.latitude.units - b.latitude.units <= half_cell
  require -half_cell <= a.longitude.units - b.longitude.units <= half_cell
  claim a.cell() == b.cell() or touches(a.cell(), b.cell())
}

// In half cells. It takes a degree to be as wide as it's high, which is true near the equator.
pub fn Cell.squared_distance(self, other: Cell) -> Int {
  north = 2 * (@row - other.row)
  east = @column - other.column
  north * north + east * east
}

// A straight line, in degrees, between two cells' centers.
pub data Line { from: Cell, to: Cell }

// A point that's `done / whole` of the way along a line.
spec data Point { done: Int, whole: Int }

// Whether the line has a point in the cell, or on its edge.
pub spec fn Line.meets(self, cell: Cell) -> Bool {
  opaque
  is_laid_with(@from, cell) and any point: Point { is_within(self, point, cell) }
}

// Whether two cells belong to the same bricks. Those of any two positions do.
pub spec fn is_laid_with(a: Cell, b: Cell) -> Bool {
  (a.row + a.column).floor_mod(2) == (b.row + b.column).floor_mod(2)
}

// Whether the point is within half a cell of the cell's center, both north and east.
spec fn is_within(line: Line, point: Point, cell: Cell) -> Bool {
  (done, whole) = (point.done, point.whole)
  north = 2 * (done * (line.to.row - line.from.row) - whole * (cell.row - line.from.row))
  east = done * (line.to.column - line.from.column) - whole * (cell.column - line.from.column)
  0 <= done <= whole and whole > 0 and -whole <= north <= whole and -whole <= east <= whole
}

// The columns of the first and last cells that the line touches in one of its rows, even at just an
// edge or a corner. It's all in whole numbers, so that no rounding can miss a corner.
pub fn Line.columns_in(self, row: Int) -> (Int, Int) {
  require min(@from.row, @to.row) <= row <= max(@from.row, @to.row)
  claim is_laid_with(@from, Cell { row, column: result.0 })
  claim every cell: Cell {
    if cell.row == row {
      @meets(cell) == (is_laid_with(@from, cell) and result.0 <= cell.column <= result.1)
    }
  }

  // The line is cut into parts that are each half a row high. A level one is a single part.
  parts = max(2 * (@to.row - @from.row).abs(), 1)
  middle = 2 * (row - @from.row).abs()
  east = @to.column - @from.column
  enters = east * max(middle - 1, 0)
  leaves = east * min(middle + 1, parts)

  // A cell reaches one column to each side, and only every other column has one.
  first = @from.column + min(enters, leaves).ceil_div(parts) - 1
  last = @from.column + max(enters, leaves).floor_div(parts) + 1
  prove every cell: Cell {
    if cell.row == row {
      @meets(cell) == (is_laid_with(@from, cell) and first <= cell.column <= last)
    }
  } by {
    meets_in_row(self, cell, parts, max(middle - 1, 0), min(middle + 1, parts))
    rounds_up(min(enters, leaves), parts, cell.column - @from.column + 1)
    rounds_down(max(enters, leaves), parts, cell.column - @from.column - 1)
  }

  shift = row - @from.row - @from.column
  (first + (first + shift).floor_mod(2), last - (last + shift).floor_mod(2))
}

// In whole degrees clockwise from true north, from 0 to 359.
pub fn Line.heading(self) -> Int {
  (north, east) = @meters()
  nearest_whole(east.atan2(north).to_degrees()).floor_mod(360)
}

// In whole meters.
pub fn Line.length(self) -> Int {
  (north, east) = @meters()
  nearest_whole(north.hypot(east))
}

// How far the line goes north and east.
fn Line.meters(self) -> (F64, F64) {
  middle_latitude = degrees(@from.row + @to.row + 1)
  north = degrees(2 * (@to.row - @from.row))
  east = degrees(@to.column - @from.column) * middle_latitude.to_radians().cos()
  (north * meters_per_degree, east * meters_per_degree)
}

fn degrees(half_cells: Int) -> F64 { F64(half_cells * half_cell) / 1e9 }

fn nearest_whole(number: F64) -> Int { number.round().to_int() else panic("it's on the globe") }

// The latitude and longitude of the cell's center, as the protocol writes them.
pub fn Cell.center_text(self) -> Text { "{degrees_text(2 * @row + 1)} {degrees_text(@column)}" }

type PrintedDegrees = Decimal(5)

fn degrees_text(half_cells: Int) -> Text {
  PrintedDegrees.units(half_cells * (half_cell / 10_000)).text()
}

expect Position { latitude: 0, longitude: 0 }.cell().center_text() == "0.00025 0.00025"
expect Position { latitude: -0.0001, longitude: -0.0001 }.cell().center_text() == "-0.00025 0.00000"

expect Position { latitude: -3.1387, longitude: -60.0272 }.cell().center_text()
  == "-3.13875 -60.02725"

test "the center that's printed for a position is within half a cell of it" (position: Position) {
  center = position.cell().center_text().words().filter_map(word => Degrees.read(word))
  expect center.size == 2
  expect (center[0] - position.latitude).abs() <= 0.00025
  expect (center[1] - position.longitude).abs() <= 0.00025
}
