// Straightens a way from cell to cell into legs that a captain can steer.
import ./chart { Chart }
import ./grid { Cell, Line }
import ./route
import ./units { Meters }

const max_steps = 100

// `shallowest` and `stalest` are among the cells that the line touches.
pub data Leg { line: Line, shallowest: Cell, stalest: Cell }

// Whether the leg touches only cells of this chart, and names the shallowest and stalest of them.
pub spec fn Leg.is_true_to(self, chart: Chart) -> Bool {
  @line.meets(@shallowest)
    and @line.meets(@stalest)
    and chart.has(@shallowest)
    and chart.has(@stalest)
    and every cell: Cell {
      if @line.meets(cell) {
        chart.has(cell)
          and chart[@shallowest].depth <= chart[cell].depth
          and chart[@stalest].visited <= chart[cell].visited
      }
    }
}

// Whether the legs lead from one end to the other, each starting where the one before it ended.
pub spec fn lead(legs: [Leg], from: Cell, to: Cell) -> Bool {
  if legs.size == 0 { return from == to }
  legs[0].line.from == from
    and legs[legs.size - 1].line.to == to
    and every i in 1..legs.size { legs[i].line.from == legs[i - 1].line.to }
}

// Whether README.md allows a leg between the cells of the way at these two places.
spec fn is_allowed(usable: Chart, way: [Cell], start: Int, end: Int) -> Bool {
  0 <= start < end < way.size and end - start <= 100 and every cell: Cell {
    if Line { from: way[start], to: way[end] }.meets(cell) {
      usable.has(cell) and any i in start..end + 1 {
        usable.has(way[i]) and usable[way[i]].depth <= usable[cell].depth
      }
    }
  }
}

// Whether the line goes from a cell of the way to the farthest to which a leg is allowed.
pub spec fn goes_farthest(usable: Chart, way: [Cell], line: Line) -> Bool {
  opaque
  any start in 0..way.size {
    any end in 0..way.size {
      is_farthest(usable, way, start, end) and line == Line { from: way[start], to: way[end] }
    }
  }
}

spec fn is_farthest(usable: Chart, way: [Cell], start: Int, end: Int) -> Bool {
  is_allowed(usable, way, start, end)
    and every later in end + 1..way.size { not is_allowed(usable, way, start, later) }
}

// `usable` has just the cells that a leg may touch.
pub fn along(usable: Chart, way: [Cell]) -> List<Leg> {
  proved require way.size > 0 and route.is_way(usable, way[0], way[way.size - 1], way)
  claim lead(result, way[0], way[way.size - 1])
  claim every leg in result {
    leg.is_true_to(usable) and goes_farthest(usable, way, leg.line)
  }

  var legs = List<Leg>(), at = 0
  while at < way.size - 1 {
    (end, leg) = farthest_leg(usable, way, at)
    legs.push(leg)
    at = end
  }

  legs
}

// Returns the farthest leg that's allowed from this place in the way, and the place where it ends.
// A leg may be allowed though a shorter one isn't, so it starts with the longest.
fn farthest_leg(usable: Chart, way: [Cell], start: Size) -> (Int, Leg) {
  proved require start < way.size - 1 and route.is_way(usable, way[0], way[way.size - 1], way)
  claim is_farthest(usable, way, start, result.0)
  claim result.1.line == Line { from: way[start], to: way[result.0] }
    and result.1.is_true_to(usable)

  limit = min(start + max_steps + 1, way.size)
  least_depths = least_depths_from(usable, way, start, limit)
  for end in reverse start + 1..limit {
    invariant every later in end..way.size { not is_allowed(usable, way, start, later) }
    invariant end > start + 1

    line = Line { from: way[start], to: way[end] }
    prove every cell: Cell {
      if end == start + 1 and line.meets(cell) { cell == line.from or cell == line.to }
    } by {
      grid.step_meets_only_its_ends(line, cell)
    }

    if survey(usable, line, least_depths[end - start]) is some(leg) { return (end, leg) }
  }

  panic("a leg of one step touches only its ends")
}

// For each place in the way from `start` until `limit`, the least depth from `start` through it.
fn least_depths_from(usable: Chart, way: [Cell], start: Size, limit: Size) -> List<Meters> {
  proved require start < limit <= way.size and every cell in way { usable.has(cell) }
  claim result.size == limit - start
  claim every end in start..limit { is_least_depth(usable, way, start, end, result[end - start]) }

  var depths = List<Meters>(), least = usable[way[start]].depth
  for at in start..limit {
    invariant depths.size == at - start
      and is_least_depth(usable, way, start, max(at - 1, start), least)
    invariant every end in start..at {
      is_least_depth(usable, way, start, end, depths[end - start])
    }

    least = min(least, usable[way[at]].depth)
    depths.push(least)
  }

  depths
}

spec fn is_least_depth(usable: Chart, way: [Cell], start: Int, end: Int, depth: Meters) -> Bool {
  0 <= start <= end < way.size
    and (every i in start..end + 1 { usable.has(way[i]) and usable[way[i]].depth >= depth })
    and any i in start..end + 1 { usable[way[i]].depth == depth }
}

// Returns none if the line touches a cell that isn't usable, or is shallower than `least_depth`.
pub fn survey(usable: Chart, line: Line, least_depth: Meters) -> Leg? {
  claim if result is some(leg) {
    leg.line == line and leg.is_true_to(usable) and usable[leg.shallowest].depth >= least_depth
  }

  claim if result is none {
    any cell: Cell {
      line.meets(cell) and not (usable.has(cell) and usable[cell].depth >= least_depth)
    }
  }

  proof grid.meets_its_start(line)

  // So only the rows from one end to the other need a look.
  prove every cell: Cell {
    if line.meets(cell) {
      min(line.from.row, line.to.row) <= cell.row <= max(line.from.row, line.to.row)
    }
  } by {
    // Each point of the line is between its ends, so the rows below have all that it meets.
    grid.meets_between_ends(line, cell)
  }

  var leg = Leg { line, shallowest: line.from, stalest: line.from }
  start = try usable.get(line.from)
  var depth = start.depth, visited = start.visited
  for row in min(line.from.row, line.to.row)..max(line.from.row, line.to.row) + 1 {
    invariant usable.get(leg.shallowest)?.depth == depth
      and usable.get(leg.stalest)?.visited == visited
    invariant every other: Cell {
      if line.meets(other) and other.row < row {
        usable.get(other) is some(it)
          and it.depth >= max(depth, least_depth)
          and it.visited >= visited
      }
    }

    (first, last) = line.columns_in(row)
    var column = first
    while column <= last {
      invariant leg.line == line and line.meets(leg.shallowest) and line.meets(leg.stalest)
      invariant usable.get(leg.shallowest)?.depth == depth
        and usable.get(leg.stalest)?.visited == visited
      invariant every other: Cell {
        if line.meets(other) and (other.row < row or (other.row == row and other.column < column)) {
          usable.get(other) is some(it)
            and it.depth >= max(depth, least_depth)
            and it.visited >= visited
        }
      }

      cell = Cell { row, column }
      prove line.meets(cell)
      water = try usable.get(cell)
      if water.depth < least_depth { return none }
      if water.depth < depth {
        depth = water.depth
        leg.shallowest = cell
      }

      if water.visited < visited {
        visited = water.visited
        leg.stalest = cell
      }

      column += 2
    }
  }

  leg
}
