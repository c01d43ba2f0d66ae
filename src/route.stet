// Finds the way with the most water between two cells of a chart.
import ./chart { Chart }
import ./grid { Cell }
import ./refusal { Refusal }
import ./units { Meters }

// In water this deep, a cell costs a route twice what it does in very deep water.
const comfortable_depth: Meters = 5

pub data Route { cells: List<Cell>, shallowest: Cell, depth: Meters }

pub fn find(chart: Chart, from: Cell, to: Cell) -> Route fails Refusal {
  least_depth = most_water(chart, from, to) else fail Refusal.unmeasured
  if least_depth <= 0 { fail Refusal.dry }
  cells = easiest_way(chart, from, to, least_depth)
  shallowest = cells.min_by(cell => chart[cell].depth) else panic("a way has a cell")
  Route { cells, shallowest, depth: chart[shallowest].depth }
}

data Sounded { cell: Cell, depth: Meters }

fn is_deeper(a: Sounded, b: Sounded) -> Bool { a.depth > b.depth }

// Returns the greatest depth that a way can keep to, or none if there's no way. It spreads out from
// `from`, always into the deepest cell within reach, so it enters a shoal only when it has to.
fn most_water(chart: Chart, from: Cell, to: Cell) -> Meters? {
  var least_depth = (try chart.get(from)).depth
  var seen = Set.of([from]), frontier = Heap<Sounded>()
  frontier.push(Sounded { cell: from, depth: least_depth }, is_deeper)
  loop {
    deepest = try frontier.pop(is_deeper)
    least_depth = min(least_depth, deepest.depth)
    if deepest.cell == to { return least_depth }
    for cell in deepest.cell.neighbors() {
      water = chart.get(cell) else continue
      if seen.add(cell) {
        frontier.push(Sounded { cell, depth: water.depth }, is_deeper)
      }
    }
  }
}

data Reached { cell: Cell, cost: Int }

fn is_cheaper(a: Reached, b: Reached) -> Bool { a.cost < b.cost }

// One shoal, often at a landing, sets the depth of a great many ways. Of those, this returns the
// cheapest, by Dijkstra's search. A cell costs the same from every side, so the first way into it
// is the best.
fn easiest_way(chart: Chart, from: Cell, to: Cell, least_depth: Meters) -> List<Cell> {
  // It searches backward, so that following `next` gives the cells in order.
  var next = Map.of_pairs([(to, to)]), frontier = Heap<Reached>()
  frontier.push(Reached { cell: to, cost: 0 }, is_cheaper)
  while not next.has(from) {
    nearest = frontier.pop(is_cheaper) else panic("most_water found a way this deep")
    for cell in nearest.cell.neighbors() {
      water = chart.get(cell) else continue
      if water.depth < least_depth or next.has(cell) { continue }
      next[cell] = nearest.cell
      frontier.push(Reached { cell, cost: nearest.cost + cost_of(water.depth) }, is_cheaper)
    }
  }

  var cells: List<Cell> = [from], at = from
  while at != to {
    at = next[at]
    cells.push(at)
  }

  cells
}

// A shallow cell costs more, so a route keeps to the channel without wandering for a few
// centimeters.
fn cost_of(depth: Meters) -> Int {
  require depth > 0

  1_000 + 1_000 * comfortable_depth.units.pow(2) / depth.units.pow(2)
}
