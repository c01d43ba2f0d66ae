// Straightens a way from cell to cell into legs that a captain can steer.
import ./chart { Chart }
import ./grid { Cell, Line }
import ./units { Meters }

const max_steps = 100

// `shallowest` and `stalest` are among the cells that the line touches.
pub data Leg { line: Line, shallowest: Cell, stalest: Cell }

// `usable` has just the cells that a leg may touch, and the way runs through them.
pub fn along(usable: Chart, way: [Cell]) -> List<Leg> {
  var legs = List<Leg>(), at = 0
  while at < way.size - 1 {
    (steps, leg) = farthest_leg(usable, way[at..].first_items(max_steps + 1))
    legs.push(leg)
    at += steps
  }

  legs
}

// Returns the farthest leg that's allowed from the first of these cells, and how many steps it
// replaces. A leg may be allowed though a shorter one isn't, so it starts with the longest.
fn farthest_leg(usable: Chart, ahead: [Cell]) -> (Int, Leg) {
  var least_depths = ahead.map(cell => usable[cell].depth)
  for i in 1..ahead.size { least_depths[i] = min(least_depths[i], least_depths[i - 1]) }

  for steps in reverse 1..ahead.size {
    line = Line { from: ahead[0], to: ahead[steps] }
    if survey(usable, line, least_depths[steps]) is some(leg) { return (steps, leg) }
  }

  panic("a leg of one step touches only its ends")
}

// Returns none if the line touches a cell that isn't usable, or is shallower than `least_depth`.
fn survey(usable: Chart, line: Line, least_depth: Meters) -> Leg? {
  var leg = Leg { line, shallowest: line.from, stalest: line.from }
  start = try usable.get(line.from)
  var depth = start.depth, visited = start.visited
  for row in min(line.from.row, line.to.row)..max(line.from.row, line.to.row) + 1 {
    (first, last) = line.columns_in(row)
    for column in first..=last by 2 {
      cell = Cell { row, column }
      water = try usable.get(cell)
      if water.depth < least_depth { return none }
      if water.depth < depth {
        depth = water.depth
        leg.shallowest = cell
      }

      if water.visited < visited {
        visited = water.visited
        leg.stalest = cell
      }
    }
  }

  leg
}
