// Turns soundings into today's depths, cell by cell.
import ./grid { Cell }
import ./levels { History }
import ./river { River }
import ./soundings { Sounding }
import ./units { Meters, Name }

// All that the server has been told, as of `now`.
pub data Evidence {
  now: Moment,
  river: River,
  histories: List<History?>,          // for each of the river's gauges, or none if it's silent
  soundings: List<(Name, Sounding)>,  // each with its boat
} where histories.size == river.gauges.size

// A sounding that hasn't expired, with the depth that it would show now. That's negative if the
// river has since dropped below the bed.
pub data Reading { boat: Name, taken: Moment, cell: Cell, depth: Meters }

// What's known of a cell.
pub data Water {
  depth: Meters,
  sounded: Moment,  // when the sounding that gives this depth was taken
  visited: Moment,  // when the cell was last sounded
}

// A cell that isn't in the chart is unmeasured.
pub type Chart = Map<Cell, Water>

pub fn draw(evidence: Evidence) -> Chart {
  var chart = Chart()
  for cell, readings in readings_by_cell(evidence) {
    chart[cell] = water_of(readings) else continue
  }

  chart
}

fn readings_by_cell(evidence: Evidence) -> Map<Cell, List<Reading>> {
  evidence.soundings
    .filter_map(((boat, sounding)) => evidence.reading_of(boat, sounding))
    .group_by(reading => reading.cell)
}

// Returns none if the sounding has expired, or its cell has no gauge that's reporting.
fn Evidence.reading_of(self, boat: Name, sounding: Sounding) -> Reading? {
  if soundings.is_expired(sounding.taken, @now) { return none }
  history = try @histories[try @river.gauge_for(sounding.cell)]

  // The bed's height above the gauge's zero doesn't depend on the river's level.
  bed = history.level_at(sounding.taken).high - sounding.depth
  Reading {
    boat,
    taken: sounding.taken,
    cell: sounding.cell,
    depth: history.level_at(@now).low - bed,
  }
}

fn water_of(readings: [Reading]) -> Water? {
  latest = try readings.max_by(reading => reading.taken)
  shallowest = try readings.min_by(reading => reading.depth)
  Water { depth: shallowest.depth, sounded: shallowest.taken, visited: latest.taken }
}
