// Plans a passage in legs, for a boat that needs so much water and evidence that's so fresh.
import ./chart { Chart, Water }
import ./grid { Cell }
import ./legs { Leg }
import ./route
import ./units { Meters }

pub type Need = Meters where 0.01 <= it <= 200

// What a captain asks of every cell.
pub data Limits { need: Need, max_age: Duration }

// `shallowest` and `stalest` cover the start and every cell that a leg touches.
pub data Plan { start: Cell, legs: List<Leg>, shallowest: Cell, stalest: Cell }

// Returns none if no usable cells join the ends.
pub fn find(chart: Chart, from: Cell, to: Cell, limits: Limits, now: Moment) -> Plan? {
  usable =
    part_of(chart, water => water.depth >= limits.need and now - water.visited < limits.max_age)
  way = try route.easiest_way(usable, from, to, limits.need)
  steered = legs.along(usable, way)
  Plan {
    start: from,
    shallowest: steered.min_by(leg => chart[leg.shallowest].depth)?.shallowest else from,
    stalest: steered.min_by(leg => chart[leg.stalest].visited)?.stalest else from,
    legs: steered,
  }
}

fn part_of(chart: Chart, is_kept: fn(Water) -> Bool) -> Chart {
  var kept = copy chart
  kept.retain((_, water) => is_kept(water))
  kept
}
