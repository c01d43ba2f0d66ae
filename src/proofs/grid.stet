// The lemmas that show which cells a line meets.
part of grid

proof fn rounds_up(number: Int, divisor: Int, bound: Int) {
  require divisor > 0
  claim (number.ceil_div(divisor) <= bound) == (number <= bound * divisor)
}

proof fn rounds_down(number: Int, divisor: Int, bound: Int) {
  require divisor > 0
  claim (number.floor_div(divisor) >= bound) == (number >= bound * divisor)
}

// Whether the line is in this row from `enters / parts` of its way until `leaves / parts`.
spec fn is_in_row(line: Line, row: Int, parts: Int, enters: Int, leaves: Int) -> Bool {
  middle = 2 * (row - line.from.row).abs()
  min(line.from.row, line.to.row) <= row <= max(line.from.row, line.to.row)
    and parts == max(2 * (line.to.row - line.from.row).abs(), 1)
    and enters == max(middle - 1, 0)
    and leaves == min(middle + 1, parts)
}

// Whether that stretch of the line comes within a column of the cell's center.
spec fn comes_near(line: Line, cell: Cell, parts: Int, enters: Int, leaves: Int) -> Bool {
  east = line.to.column - line.from.column
  column = cell.column - line.from.column
  min(east * enters, east * leaves) <= (column + 1) * parts
    and max(east * enters, east * leaves) >= (column - 1) * parts
}

proof fn meets_in_row(line: Line, cell: Cell, parts: Int, enters: Int, leaves: Int) {
  require is_in_row(line, cell.row, parts, enters, leaves)
  claim line.meets(cell)
    == (is_laid_with(line.from, cell) and comes_near(line, cell, parts, enters, leaves))

  prove every point: Point {
    if is_within(line, point, cell) { comes_near(line, cell, parts, enters, leaves) }
  } by {
    point_is_near(line, cell, parts, enters, leaves, point)
  }

  if comes_near(line, cell, parts, enters, leaves) { has_point(line, cell, parts, enters, leaves) }
}

// A point is level with the cell just when it's in that stretch.
proof fn is_level(line: Line, row: Int, parts: Int, enters: Int, leaves: Int, point: Point) {
  require is_in_row(line, row, parts, enters, leaves)
  require 0 <= point.done <= point.whole and point.whole > 0

  spec north =
    2 * (point.done * (line.to.row - line.from.row) - point.whole * (row - line.from.row))
  claim (-point.whole <= north <= point.whole)
    == (enters * point.whole <= point.done * parts <= leaves * point.whole)
}

proof fn point_is_near(line: Line, cell: Cell, parts: Int, enters: Int, leaves: Int, point: Point) {
  require is_in_row(line, cell.row, parts, enters, leaves) and is_within(line, point, cell)
  claim comes_near(line, cell, parts, enters, leaves)

  is_level(line, cell.row, parts, enters, leaves, point)
}

// The cell holds one end of the stretch, or else the point that's due north or south of its center.
proof fn has_point(line: Line, cell: Cell, parts: Int, enters: Int, leaves: Int) {
  require is_in_row(line, cell.row, parts, enters, leaves)
  require comes_near(line, cell, parts, enters, leaves)
  claim any point: Point { is_within(line, point, cell) }

  east = line.to.column - line.from.column
  column = cell.column - line.from.column
  if (column - 1) * parts <= east * enters <= (column + 1) * parts {
    holds_point(line, cell, parts, enters, leaves, Point { done: enters, whole: parts })
  } else if (column - 1) * parts <= east * leaves <= (column + 1) * parts {
    holds_point(line, cell, parts, enters, leaves, Point { done: leaves, whole: parts })
  } else if east > 0 {
    holds_point(line, cell, parts, enters, leaves, Point { done: column, whole: east })
  } else {
    holds_point(line, cell, parts, enters, leaves, Point { done: -column, whole: -east })
  }
}

proof fn holds_point(line: Line, cell: Cell, parts: Int, enters: Int, leaves: Int, point: Point) {
  require is_in_row(line, cell.row, parts, enters, leaves) and point.whole > 0
  require enters * point.whole <= point.done * parts <= leaves * point.whole
  require -point.whole
    <= point.done * (line.to.column - line.from.column)
      - point.whole * (cell.column - line.from.column)
    <= point.whole
  claim is_within(line, point, cell)
}

// A line meets no cell that's north or south of both its ends.
pub proof fn meets_between_ends(line: Line, cell: Cell) {
  require line.meets(cell)
  claim is_laid_with(line.from, cell)
  claim min(line.from.row, line.to.row) <= cell.row <= max(line.from.row, line.to.row)
}

pub proof fn meets_its_start(line: Line) {
  claim line.meets(line.from)

  prove is_within(line, Point { done: 0, whole: 1 }, line.from)
}

// So a leg of one step is always allowed.
pub proof fn step_meets_only_its_ends(line: Line, cell: Cell) {
  require touches(line.from, line.to) and line.meets(cell)
  claim cell == line.from or cell == line.to

  // A step to the next row spends its second half there.
  if cell.row != line.from.row { meets_in_row(line, cell, 2, 1, 2) }
}
