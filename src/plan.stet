// Plans a passage in legs, for a boat that needs so much water and evidence that's so fresh.
import ./chart { Chart }
import ./grid { Cell }
import ./joins
import ./legs { Leg }
import ./river { squared_gap }
import ./route { is_way }
import ./units { Meters }

pub type Need = Meters where 0.01 <= it <= 200

// In whole meters. A leg that's shorter is joined to another, if it can be.
pub type Shortest = Int where 0 <= it <= 1_000

// What a captain asks of every cell, and of the legs.
pub data Limits { need: Need, max_age: Duration, shortest: Shortest }

// `shallowest` and `stalest` cover the start and every cell that a leg touches.
pub data Plan { start: Cell, legs: List<Leg>, shallowest: Cell, stalest: Cell }

// Why there's no plan, and where.
pub type Obstacle = unmeasured(Cell) | shallow(Cell) | stale(Cell)

spec fn is_usable(chart: Chart, cell: Cell, limits: Limits, now: Moment) -> Bool {
  chart.get(cell) is some(water)
    and water.depth >= limits.need
    and now - water.visited < limits.max_age
}

spec fn Plan.covers(self, cell: Cell) -> Bool {
  cell == @start or any leg in @legs { leg.line.meets(cell) }
}

spec fn Plan.names_its_worst(self, chart: Chart) -> Bool {
  @covers(@shallowest)
    and @covers(@stalest)
    and chart.has(@shallowest)
    and chart.has(@stalest)
    and every cell: Cell {
      if @covers(cell) {
        chart.has(cell)
          and chart[@shallowest].depth <= chart[cell].depth
          and chart[@stalest].visited <= chart[cell].visited
      }
    }
}

pub fn find(chart: Chart, from: Cell, to: Cell, limits: Limits, now: Moment) -> Plan
    fails Obstacle {
  // The legs lead from end to end, and touch no water that's unmeasured, too old or too shallow.
  claim if succeeds { result.start == from and legs.lead(result.legs, from, to) }
  claim if succeeds {
    every cell: Cell {
      if result.covers(cell) { is_usable(chart, cell, limits, now) }
    }
  }

  // Each leg names the shallowest and stalest cells that it touches, and so does the whole plan.
  claim if succeeds {
    every leg in result.legs { leg.is_true_to(chart) }
  }

  claim if succeeds { result.names_its_worst(chart) }

  // The legs straighten a cheapest way through the usable cells, as far as each is allowed to. A
  // `shortest` above 0 then only leaves out waypoints.
  claim if succeeds {
    open = usable_part(chart, limits, now)
    any way: [Cell] {
      is_way(open, from, to, way)
        and route.no_way_is_cheaper(open, from, to, limits.need, way)
        and any steered: [Leg] {
          legs.lead(steered, from, to)
            and (every leg in steered { legs.goes_farthest(open, way, leg.line) })
            and if limits.shortest == 0 {
              result.legs == steered
            } else {
              joins.only_leave_out(result.legs, steered)
            }
        }
    }
  }

  // If usable cells join the ends, there's a plan.
  claim if fails {
    every way: [Cell] {
      if is_way(chart, from, to, way) {
        any cell in way { not is_usable(chart, cell, limits, now) }
      }
    }
  }

  claim if fails reason { explains(reason, chart, from, to, limits.need) }

  // The exceptions can overflow, but only far off the globe, or thousands of kilometers deep.
  claim terminates
  claim never panics except [
    Cell.neighbors,
    Cell.squared_distance,
    grid.Line.columns_in,
    grid.Line.meters,
    grid.degrees,
    grid.nearest_whole,
    legs.survey,
    prelude.Int.abs,
    route.cost_of,
  ]

  usable = usable_part(chart, limits, now)
  prove every way: [Cell] {
    if is_way(chart, from, to, way)
        and (every cell in way { is_usable(chart, cell, limits, now) }) {
      route.has_way(usable, from, to, :depth, limits.need.units)
    }
  } by {
    route.is_deep_way(usable, from, to, limits.need, way)
  }

  way = route.easiest_way(usable, from, to, limits.need)
    else fail obstacle(chart, from, to, limits.need)
  sum_up(chart, from, joins.join_short(usable, legs.along(usable, way), limits.shortest))
}

fn sum_up(chart: Chart, start: Cell, take steered: List<Leg>) -> Plan {
  proved require chart.has(start), every leg in steered { leg.is_true_to(chart) }
  proved require steered.is_empty() or steered[0].line.from == start
  claim result.start == start and result.legs == old steered and result.names_its_worst(chart)

  proof if steered.size > 0 { grid.meets_its_start(steered[0].line) }
  Plan {
    start,
    shallowest: steered.min_by(leg => chart[leg.shallowest].depth)?.shallowest else start,
    stalest: steered.min_by(leg => chart[leg.stalest].visited)?.stalest else start,
    legs: steered,
  }
}

// Whether this is the first of README.md's three refusals that applies, with its cell.
spec fn explains(reason: Obstacle, chart: Chart, from: Cell, to: Cell, need: Need) -> Bool {
  match reason {
    :unmeasured(cell) => (every way: [Cell] { not is_way(chart, from, to, way) })
      and if chart.has(from) { is_nearest_reached(chart, from, to, cell) } else { cell == from }
    :shallow(cell) =>
      route.is_bottleneck(chart, from, to, :depth, cell) and chart[cell].depth < need
    :stale(cell) => route.is_bottleneck(deep_part(chart, need), from, to, :freshness, cell)
  }
}

spec fn is_nearest_reached(chart: Chart, from: Cell, to: Cell, cell: Cell) -> Bool {
  route.are_joined(chart, from, cell) and every other: Cell {
    if route.are_joined(chart, from, other) { is_as_near(cell, other, to) }
  }
}

// Ties go south, and then west.
spec fn is_as_near(cell: Cell, other: Cell, target: Cell) -> Bool {
  (gap, other_gap) = (squared_gap(cell, target), squared_gap(other, target))
  gap < other_gap
    or (gap == other_gap
      and (cell.row < other.row or (cell.row == other.row and cell.column <= other.column)))
}

// This is for ends that no usable cells join. So if a way is deep enough, it must be stale.
fn obstacle(chart: Chart, from: Cell, to: Cell, need: Need) -> Obstacle {
  claim explains(result, chart, from, to, need)

  shoal = match route.bottleneck(chart, from, to, :depth) {
    :at(cell) => cell
    :cut_off(reached) => return :unmeasured(nearest(reached.keys(), to) else from)
  }

  if chart[shoal].depth < need { return :shallow(shoal) }
  deep = deep_part(chart, need)
  proof route.keeps_way(chart, deep, from, to, chart[shoal].depth)
  :at(stalest) = route.bottleneck(deep, from, to, :freshness)
    else panic("the shoal is on a way that's deep enough")
  :stale(stalest)
}

fn nearest(cells: [Cell], target: Cell) -> Cell? {
  claim (result is none) == cells.is_empty()
  claim if result is some(cell) {
    cells.has(cell) and every other in cells { is_as_near(cell, other, target) }
  }

  cells.min_by(cell => (cell.squared_distance(target), cell.row, cell.column))
}

fn usable_part(chart: Chart, limits: Limits, now: Moment) -> Chart {
  claim every cell: Cell {
    result.get(cell) == if is_usable(chart, cell, limits, now) { chart.get(cell) } else { none }
  }

  var usable = deep_part(chart, limits.need)
  usable.retain((_, water) => now - water.visited < limits.max_age)
  usable
}

fn deep_part(chart: Chart, need: Need) -> Chart {
  claim every cell: Cell {
    result.get(cell)
      == if chart.has(cell) and chart[cell].depth >= need { chart.get(cell) } else { none }
  }

  var deep = copy chart
  deep.retain((_, water) => water.depth >= need)
  deep
}
