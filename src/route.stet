// Searches a chart for ways between two cells: the one with the most water, the cheapest, and the
// cell that holds them all back.
import ./chart { Chart, Water }
import ./grid { Cell, touches }
import ./refusal { Refusal }
import ./units { Meters }

part proofs/route

// In water this deep, a cell costs a route twice what it does in very deep water.
const comfortable_depth: Meters = 5

pub data Route { cells: List<Cell>, shallowest: Cell, depth: Meters }

// Whether these cells lead from one end to the other, edge to edge, through measured water alone.
pub spec fn is_way(chart: Chart, from: Cell, to: Cell, cells: [Cell]) -> Bool {
  cells.size > 0
    and cells[0] == from
    and cells[cells.size - 1] == to
    and (every cell in cells { chart.has(cell) })
    and (every i in 1..cells.size { touches(cells[i - 1], cells[i]) })
}

pub spec fn are_joined(chart: Chart, from: Cell, to: Cell) -> Bool {
  any way: Way { is_way(chart, from, to, way.cells) }
}

// Whether every way has a cell that's no deeper than `depth`.
pub spec fn no_way_is_deeper(chart: Chart, from: Cell, to: Cell, depth: Meters) -> Bool {
  every way: [Cell] {
    if is_way(chart, from, to, way) {
      any cell in way { chart[cell].depth <= depth }
    }
  }
}

// NOTES.md's 1 + (5 m / d)², in thousandths and rounded down.
spec fn cell_cost(depth: Meters) -> Int {
  opaque

  claim 1_000 <= result <= 250_001_000

  if depth > 0 { 1_000 + 1_000 * 500 * 500 / (depth.units * depth.units) } else { 1_000 }
}

spec fn cost_at(chart: Chart, cell: Cell) -> Int { cell_cost(chart.get(cell)?.depth else 0) }

spec fn way_cost(chart: Chart, cells: [Cell]) -> Int { cells.sum(cell => cost_at(chart, cell)) }

pub spec fn no_way_is_cheaper(
  chart: Chart,
  from: Cell,
  to: Cell,
  depth: Meters,
  cells: [Cell],
) -> Bool {
  every way: [Cell] {
    if is_way(chart, from, to, way) and (every cell in way { chart[cell].depth >= depth }) {
      way_cost(chart, cells) <= way_cost(chart, way)
    }
  }
}

pub fn find(chart: Chart, from: Cell, to: Cell) -> Route fails Refusal {
  claim if succeeds { is_way(chart, from, to, result.cells) }

  // The stated depth is exactly that of the shallowest cell, which is under water.
  claim if succeeds { result.cells.has(result.shallowest) }
  claim if succeeds {
    chart[result.shallowest].depth == result.depth and result.depth > 0
  }

  claim if succeeds {
    every cell in result.cells { chart[cell].depth >= result.depth }
  }

  // No way has more water, and a route is refused only if no way has any.
  claim no_way_is_deeper(chart, from, to, if succeeds { result.depth } else { 0 })
  claim if fails :unmeasured {
    every way: [Cell] { not is_way(chart, from, to, way) }
  }

  // Of the ways that have as much water, none costs less.
  claim if succeeds {
    no_way_is_cheaper(chart, from, to, result.depth, result.cells)
  }

  // It always ends with a route or a refusal. The two exceptions can overflow, but only for a cell
  // that's far off the globe, or thousands of kilometers deep.
  claim terminates
  claim never panics except [Cell.neighbors, cost_of]

  :at(shoal) = bottleneck(chart, from, to, :depth) else fail Refusal.unmeasured
  least_depth = chart[shoal].depth
  if least_depth <= 0 { fail Refusal.dry }

  // One shoal, often at a landing, sets the depth of a great many ways.
  cells = easiest_way(chart, from, to, least_depth) else panic("the shoal is on a way this deep")
  shallowest = cells.min_by(cell => chart[cell].depth) else panic("a way has a cell")
  Route { cells, shallowest, depth: chart[shallowest].depth }
}

// What a way is judged by. It's only as good as its worst cell.
pub type Measure = depth | freshness

// More is better.
pub fn Measure.score(self, water: Water) -> Int {
  match self {
    :depth => water.depth.units
    :freshness => water.visited.micros()
  }
}

pub type Bottleneck =
  | at(Cell)                     // the worst cell of the best way
  | cut_off(reached: Set<Cell>)  // There's no way, and these are all the cells that one reaches.

// Whether every way has a cell that scores no more than this.
pub spec fn no_way_is_better(
  chart: Chart,
  from: Cell,
  to: Cell,
  measure: Measure,
  score: Int,
) -> Bool {
  every way: [Cell] {
    if is_way(chart, from, to, way) {
      any cell in way { measure.score(chart[cell]) <= score }
    }
  }
}

// Whether the best way is just as good as this cell, which is joined to both ends by cells as good.
pub spec fn is_bottleneck(
  chart: Chart,
  from: Cell,
  to: Cell,
  measure: Measure,
  cell: Cell,
) -> Bool {
  water = chart.get(cell) else return false
  score = measure.score(water)
  no_way_is_better(chart, from, to, measure, score)
    and has_way(chart, from, to, measure, score)
    and has_way(chart, from, cell, measure, score)
    and has_way(chart, cell, to, measure, score)
}

data Scored { cell: Cell, score: Int }

fn is_better(a: Scored, b: Scored) -> Bool { a.score > b.score }

// This spreads out from `from`, always into the best cell within reach, so it enters a poor one
// only when it has to.
pub fn bottleneck(chart: Chart, from: Cell, to: Cell, measure: Measure) -> Bottleneck {
  claim if result is :at(cell) { is_bottleneck(chart, from, to, measure, cell) }
  claim if result is :cut_off(_) {
    every way: [Cell] { not is_way(chart, from, to, way) }
  }

  claim if result is :cut_off(reached) {
    reached.has(from) == chart.has(from)
      and not reached.has(to)
      and every cell: Cell { reached.has(cell) == are_joined(chart, from, cell) }
  }

  start = chart.get(from) else return :cut_off(Set())
  var worst = Scored { cell: from, score: measure.score(start) }
  var seen = Set.of([from]), frontier = Heap<Scored>()
  frontier.push(worst, is_better)
  proof starts_way(chart, from, measure)
  loop {
    decreases chart.size - seen.size + frontier.size
    invariant every cell in seen { chart.has(cell) and are_joined(chart, from, cell) }
    invariant every item in frontier.items() {
      has_way(chart, from, item.cell, measure, min(worst.score, item.score))
    }

    invariant has_way(chart, from, worst.cell, measure, worst.score)
    invariant every item in frontier.items() {
      item.score <= worst.score or has_way(chart, worst.cell, item.cell, measure, worst.score)
    }

    invariant is_heap(frontier.items(), is_better) and is_charted(chart, measure, frontier.items())
    invariant chart.has(worst.cell) and measure.score(chart[worst.cell]) == worst.score
    invariant seen.has(from) and no_way_is_better(chart, from, to, measure, worst.score)
    invariant every cell in seen {
      is_waiting(chart, measure, frontier.items(), cell) or is_done(chart, seen, to, cell)
    }

    // So no way is better than the best cell of the frontier.
    prove every way: [Cell] {
      if is_way(chart, from, to, way) {
        any cell in way { is_waiting(chart, measure, frontier.items(), cell) }
      }
    } by {
      meets_frontier(chart, from, to, measure, seen, frontier.items(), way)
    }

    prove every cell: Cell {
      if frontier.size == 0 and are_joined(chart, from, cell) { seen.has(cell) }
    } by {
      holds_every_way(chart, from, to, seen, cell)
    }

    proof fits_in_chart(chart, seen.keys())
    spec left = chart.size - seen.size + frontier.size
    best = frontier.pop(is_better) else return :cut_off(seen)

    // Of cells that tie, only the last is sure not to be a dead end.
    if best.score <= worst.score { worst = best }
    proof starts_way(chart, best.cell, measure)
    prove has_way(chart, worst.cell, best.cell, measure, worst.score)
    if best.cell == to { return :at(worst.cell) }
    neighbors = best.cell.neighbors()
    for at, cell in neighbors {
      invariant is_heap(frontier.items(), is_better)
        and is_charted(chart, measure, frontier.items())
      invariant seen.has(from) and chart.size - seen.size + frontier.size < left
      invariant every other in seen { chart.has(other) and are_joined(chart, from, other) }
      invariant every item in frontier.items() {
        has_way(chart, from, item.cell, measure, min(worst.score, item.score))
      }

      invariant every item in frontier.items() {
        item.score <= worst.score or has_way(chart, worst.cell, item.cell, measure, worst.score)
      }

      invariant every i in 0..at {
        if chart.has(neighbors[i]) { seen.has(neighbors[i]) }
      }

      invariant every other in seen {
        other == best.cell
          or is_waiting(chart, measure, frontier.items(), other)
          or is_done(chart, seen, to, other)
      }

      water = chart.get(cell) else continue
      proof extends_way(chart, from, best.cell, cell, measure, worst.score)
      proof extends_way(chart, worst.cell, best.cell, cell, measure, worst.score)
      if seen.add(cell) {
        frontier.push(Scored { cell, score: measure.score(water) }, is_better)
      }
    }
  }
}

data Reached { cell: Cell, cost: Int }

fn is_cheaper(a: Reached, b: Reached) -> Bool { a.cost < b.cost }

// Returns the cheapest of the ways that keep to a depth, or none if none does, by Dijkstra's
// search. A cell costs the same from every side, so the first way into it is the best.
pub fn easiest_way(chart: Chart, from: Cell, to: Cell, least_depth: Meters) -> List<Cell>? {
  proved require least_depth > 0
  claim if result is none { not has_way(chart, from, to, :depth, least_depth.units) }
  claim if result is some(cells) {
    is_way(chart, from, to, cells)
      and (every cell in cells { chart[cell].depth >= least_depth })
      and no_way_is_cheaper(chart, from, to, least_depth, cells)
  }

  if (try chart.get(to)).depth < least_depth { return none }

  // It searches backward, so that following `next` gives the cells in order.
  var next = Map.of_pairs([(to, to)]), frontier = Heap<Reached>()
  frontier.push(Reached { cell: to, cost: 0 }, is_cheaper)
  spec var costs = SpecMap<Cell, Int>().with_entry(to, 0)
  spec var radius = 0  // the cost of the latest cell to leave the frontier
  while not next.has(from) {
    decreases chart.size - next.size + frontier.size
    invariant is_heap(frontier.items(), is_cheaper)
      and is_at_radius(chart, next, costs, frontier.items(), radius)
    invariant leads_on(chart, next, to, least_depth) and next.has(to)
    invariant are_costs(chart, next, to, costs) and have_costs(costs, frontier.items())
    invariant every item in frontier.items() { next.has(item.cell) }
    invariant every cell, _ in next {
      is_queued(costs, frontier.items(), cell) or is_expanded(chart, next, costs, least_depth, cell)
    }

    proof fits_in_chart(chart, next.keys())
    spec left = chart.size - next.size + frontier.size
    prove if frontier.size == 0 and has_way(chart, from, to, :depth, least_depth.units) {
      next.has(from)
    } by {
      spreads_along_way(chart, next, costs, from, to, least_depth)
    }

    nearest = try frontier.pop(is_cheaper)
    spec radius = nearest.cost
    neighbors = nearest.cell.neighbors()
    for at, cell in neighbors {
      invariant leads_on(chart, next, to, least_depth) and next.has(nearest.cell) and next.has(to)
      invariant are_costs(chart, next, to, costs) and have_costs(costs, frontier.items())
      invariant costs.get(nearest.cell) == nearest.cost
      invariant is_heap(frontier.items(), is_cheaper)
        and is_at_radius(chart, next, costs, frontier.items(), radius)
      invariant chart.size - next.size + frontier.size < left
      invariant every item in frontier.items() { next.has(item.cell) }
      invariant every i in 0..at {
        if is_deep_enough(chart, neighbors[i], least_depth) { next.has(neighbors[i]) }
      }

      invariant every other, _ in next {
        other == nearest.cell
          or is_queued(costs, frontier.items(), other)
          or is_expanded(chart, next, costs, least_depth, other)
      }

      water = chart.get(cell) else continue
      if water.depth < least_depth or next.has(cell) { continue }
      next[cell] = nearest.cell
      cost = nearest.cost + cost_of(water.depth)
      spec costs = costs.with_entry(cell, cost)
      frontier.push(Reached { cell, cost }, is_cheaper)
    }
  }

  prove every way: [Cell] {
    if is_way(chart, from, to, way) and (every cell in way { chart[cell].depth >= least_depth }) {
      (costs.get(from) else 0) + cost_at(chart, to) <= way_cost(chart, way)
    }
  } by {
    no_way_costs_less(chart, next, costs, frontier.items(), radius, to, least_depth, way)
  }

  var cells: List<Cell> = [from], at = from
  while at != to {
    decreases costs.get(at) else 0
    invariant way_cost(chart, cells) + (costs.get(at) else 0)
      == (costs.get(from) else 0) + cost_at(chart, at)
    invariant next.has(at) and is_way(chart, from, at, cells)
    invariant every cell in cells { chart[cell].depth >= least_depth }

    at = next[at]
    cells.push(at)
  }

  cells
}

// A shallow cell costs more, so a route keeps to the channel without wandering for a few
// centimeters.
fn cost_of(depth: Meters) -> Int {
  require depth > 0
  claim result == cell_cost(depth)

  1_000 + 1_000 * comfortable_depth.units.pow(2) / (depth.units * depth.units)
}
