// The terms and lemmas that the proofs of the two searches use.
part of route

spec fn is_deep_enough(chart: Chart, cell: Cell, depth: Meters) -> Bool {
  chart.has(cell) and chart[cell].depth >= depth
}

spec data Way { cells: List<Cell> }  // Unlike a list in code, this can always be made longer.

spec fn is_good_way(
  chart: Chart,
  from: Cell,
  to: Cell,
  measure: Measure,
  least: Int,
  way: Way,
) -> Bool {
  is_way(chart, from, to, way.cells)
    and every cell in way.cells { measure.score(chart[cell]) >= least }
}

// Whether there's a way whose cells all score at least this much.
pub spec fn has_way(chart: Chart, from: Cell, to: Cell, measure: Measure, least: Int) -> Bool {
  any way: Way { is_good_way(chart, from, to, measure, least, way) }
}

proof fn starts_way(chart: Chart, from: Cell, measure: Measure) {
  require chart.has(from)
  claim has_way(chart, from, from, measure, measure.score(chart[from]))

  prove is_good_way(chart, from, from, measure, measure.score(chart[from]), Way { cells: [from] })
}

proof fn extends_way(
  chart: Chart,
  from: Cell,
  end: Cell,
  onward: Cell,
  measure: Measure,
  least: Int,
) {
  require has_way(chart, from, end, measure, least) and touches(end, onward) and chart.has(onward)
  claim has_way(chart, from, onward, measure, min(least, measure.score(chart[onward])))

  prove every way: Way {
    if is_good_way(chart, from, end, measure, least, way) {
      is_good_way(chart, from, onward, measure, min(least, measure.score(chart[onward])), Way {
        cells: way.cells + [onward],
      })
    }
  }
}

// A search ends because it can't reach more cells than the chart has.
proof fn fits_in_chart(chart: Chart, cells: [Cell]) {
  require cells.all_distinct(cell => cell), every cell in cells { chart.has(cell) }
  claim cells.size <= chart.size

  pigeonhole(cells, cell => cell, chart.keys())
}

// ## bottleneck

spec fn is_charted(chart: Chart, measure: Measure, frontier: [Scored]) -> Bool {
  every item in frontier {
    chart.has(item.cell) and measure.score(chart[item.cell]) == item.score
  }
}

spec fn is_waiting(chart: Chart, measure: Measure, frontier: [Scored], cell: Cell) -> Bool {
  chart.has(cell) and frontier.has(Scored { cell, score: measure.score(chart[cell]) })
}

spec fn is_done(chart: Chart, seen: Set<Cell>, to: Cell, cell: Cell) -> Bool {
  cell != to and every other: Cell {
    if touches(cell, other) and chart.has(other) { seen.has(other) }
  }
}

// A way starts among the cells that have been seen, and can't leave them but through the frontier.
proof fn meets_frontier(
  chart: Chart,
  from: Cell,
  to: Cell,
  measure: Measure,
  seen: Set<Cell>,
  frontier: [Scored],
  way: [Cell],
) {
  require is_way(chart, from, to, way) and seen.has(from)
  require every cell in seen {
    is_waiting(chart, measure, frontier, cell) or is_done(chart, seen, to, cell)
  }

  claim any cell in way { is_waiting(chart, measure, frontier, cell) }

  if every cell in way { not is_waiting(chart, measure, frontier, cell) } {
    prove every i in 0..way.size { seen.has(way[i]) }
  }
}

// A search that has no cell left to expand has seen every cell that a way reaches.
proof fn holds_every_way(chart: Chart, from: Cell, to: Cell, seen: Set<Cell>, end: Cell) {
  require are_joined(chart, from, end) and seen.has(from)
  require every cell in seen { is_done(chart, seen, to, cell) }
  claim seen.has(end)

  prove every way: Way {
    if is_way(chart, from, end, way.cells) { seen.has(end) }
  } by {
    prove every i in 0..way.cells.size { seen.has(way.cells[i]) }
  }
}

// ## easiest_way

// Whether each cell that the search has reached is deep enough, and touches the next one.
spec fn leads_on(chart: Chart, next: Map<Cell, Cell>, to: Cell, least_depth: Meters) -> Bool {
  every cell, onward in next {
    next.has(onward)
      and chart.has(cell)
      and chart[cell].depth >= least_depth
      and (cell == to or touches(cell, onward))
  }
}

// Whether `costs` has what it costs to follow `next` from each cell, leaving out `to`.
spec fn are_costs(
  chart: Chart,
  next: Map<Cell, Cell>,
  to: Cell,
  costs: SpecMap<Cell, Int>,
) -> Bool {
  every cell, onward in next {
    costs.get(cell) is some(cost)
      and 0 <= cost <= next.size * 250_001_000
      and if cell == to {
        cost == 0
      } else {
        chart.has(cell)
          and costs.get(onward) is some(rest)
          and cost == rest + cell_cost(chart[cell].depth)
      }
  }
}

spec fn have_costs(costs: SpecMap<Cell, Int>, frontier: [Reached]) -> Bool {
  every item in frontier { costs.get(item.cell) == item.cost }
}

spec fn is_queued(costs: SpecMap<Cell, Int>, frontier: [Reached], cell: Cell) -> Bool {
  costs.get(cell) is some(cost) and frontier.has(Reached { cell, cost })
}

// Whether the search has reached each neighbor of a cell, at no more than it would cost from there.
spec fn is_expanded(
  chart: Chart,
  next: Map<Cell, Cell>,
  costs: SpecMap<Cell, Int>,
  least_depth: Meters,
  cell: Cell,
) -> Bool {
  every other: Cell {
    if touches(cell, other) and is_deep_enough(chart, other, least_depth) {
      next.has(other)
        and (costs.get(other) else 0) <= (costs.get(cell) else 0) + cost_at(chart, other)
    }
  }
}

// Whether the frontier lies at this cost or beyond, and nothing is over a step past it.
spec fn is_at_radius(
  chart: Chart,
  next: Map<Cell, Cell>,
  costs: SpecMap<Cell, Int>,
  frontier: [Reached],
  radius: Int,
) -> Bool {
  (every item in frontier { item.cost >= radius })
    and every cell, _ in next { (costs.get(cell) else 0) <= radius + cost_at(chart, cell) }
}

// A search that has no cell left to expand has reached all of every way that's deep enough.
proof fn spreads_along_way(
  chart: Chart,
  next: Map<Cell, Cell>,
  costs: SpecMap<Cell, Int>,
  from: Cell,
  to: Cell,
  least_depth: Meters,
) {
  require has_way(chart, from, to, :depth, least_depth.units) and next.has(to)
  require every cell, _ in next { is_expanded(chart, next, costs, least_depth, cell) }
  claim next.has(from)

  prove every way: Way {
    if is_good_way(chart, from, to, :depth, least_depth.units, way) { next.has(from) }
  } by {
    prove every i in 0..way.cells.size { next.has(way.cells[way.cells.size - 1 - i]) }
    prove next.has(way.cells[way.cells.size - 1 - (way.cells.size - 1)])
  }
}

// No way from a cell costs less than the search found, or than the radius if it hasn't got there.
proof fn no_way_costs_less(
  chart: Chart,
  next: Map<Cell, Cell>,
  costs: SpecMap<Cell, Int>,
  frontier: [Reached],
  radius: Int,
  to: Cell,
  least_depth: Meters,
  way: [Cell],
) {
  require way.size > 0 and is_way(chart, way[0], to, way)
  require every cell in way { chart[cell].depth >= least_depth }
  require next.has(to) and costs.get(to) == 0 and is_at_radius(chart, next, costs, frontier, radius)
  require every cell, _ in next {
    is_queued(costs, frontier, cell) or is_expanded(chart, next, costs, least_depth, cell)
  }

  claim way_cost(chart, way) - cost_at(chart, to)
    >= if next.has(way[0]) { costs.get(way[0]) else 0 } else { radius + cost_at(chart, way[0]) }
  decreases way.size

  if way.size > 1 {
    no_way_costs_less(chart, next, costs, frontier, radius, to, least_depth, way[1..])
    prove way_cost(chart, way) == cost_at(chart, way[0]) + way_cost(chart, way[1..])
    prove touches(way[1], way[0])
  }
}

// ## For callers that search a part of the chart

// Cells that lead from end to end through water this deep are a way that's as deep.
pub proof fn is_deep_way(chart: Chart, from: Cell, to: Cell, depth: Meters, cells: [Cell]) {
  require is_way(chart, from, to, cells), every cell in cells { chart[cell].depth >= depth }
  claim has_way(chart, from, to, :depth, depth.units)
}

// A way that's deep enough is still there when only shallower cells are taken out.
pub proof fn keeps_way(chart: Chart, kept: Chart, from: Cell, to: Cell, depth: Meters) {
  require has_way(chart, from, to, :depth, depth.units)
  require every cell, water in chart {
    if water.depth >= depth { kept.has(cell) }
  }

  claim are_joined(kept, from, to)
}
