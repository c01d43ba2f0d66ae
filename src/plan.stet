// Plans a passage in legs, for a boat that needs so much water and evidence that's so fresh.
import ./chart { Chart, Water }
import ./grid { Cell }
import ./legs { Leg }
import ./route
import ./units { Meters }

pub type Need = Meters where 0.01 <= it <= 200

// What a captain asks of every cell.
pub data Limits { need: Need, max_age: Duration }

// `shallowest` and `stalest` cover the start and every cell that a leg touches.
pub data Plan { start: Cell, legs: List<Leg>, shallowest: Cell, stalest: Cell }

// Why there's no plan, and where.
pub type Obstacle = unmeasured(Cell) | shallow(Cell) | stale(Cell)

pub fn find(chart: Chart, from: Cell, to: Cell, limits: Limits, now: Moment) -> Plan
    fails Obstacle {
  usable =
    part_of(chart, water => water.depth >= limits.need and now - water.visited < limits.max_age)
  way = route.easiest_way(usable, from, to, limits.need)
    else fail obstacle(chart, from, to, limits.need)
  steered = legs.along(usable, way)
  Plan {
    start: from,
    shallowest: steered.min_by(leg => chart[leg.shallowest].depth)?.shallowest else from,
    stalest: steered.min_by(leg => chart[leg.stalest].visited)?.stalest else from,
    legs: steered,
  }
}

// This is for ends that no usable cells join. So if a way is deep enough, it must be stale.
fn obstacle(chart: Chart, from: Cell, to: Cell, need: Need) -> Obstacle {
  shoal = match route.bottleneck(chart, from, to, :depth) {
    :at(cell) => cell
    :cut_off(reached) => return :unmeasured(nearest(reached.keys(), to) else from)
  }

  if chart[shoal].depth < need { return :shallow(shoal) }
  deep = part_of(chart, water => water.depth >= need)
  :at(stalest) = route.bottleneck(deep, from, to, :freshness)
    else panic("the shoal is on a way that's deep enough")
  :stale(stalest)
}

// Ties go south, and then west.
fn nearest(cells: [Cell], target: Cell) -> Cell? {
  cells.min_by(cell => (cell.squared_distance(target), cell.row, cell.column))
}

fn part_of(chart: Chart, is_kept: fn(Water) -> Bool) -> Chart {
  var kept = copy chart
  kept.retain((_, water) => is_kept(water))
  kept
}
