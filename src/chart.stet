// Turns soundings into today's depths, cell by cell.
import ./crosscheck { Tallies }
import ./grid { Cell }
import ./levels { History }
import ./river { River }
import ./soundings { Reading, Sounding }
import ./units { Meters, Name }

// All that the server has been told, as of `now`.
pub data Evidence {
  now: Moment,
  river: River,
  histories: List<History?>,          // for each of the river's gauges, or none if it's silent
  soundings: List<(Name, Sounding)>,  // each with its boat
} where histories.size == river.gauges.size

// What's known of a cell.
pub data Water {
  depth: Meters,
  sounded: Moment,  // when the sounding that gives this depth was taken
  visited: Moment,  // when a trusted boat last sounded the cell
}

// A cell that isn't in the chart is unmeasured.
pub type Chart = Map<Cell, Water>

pub fn draw(evidence: Evidence) -> Chart {
  by_cell = readings_by_cell(evidence)
  tallies = crosscheck.tally_boats(by_cell)
  var chart = Chart()
  for cell, readings in by_cell { chart[cell] = water_of(readings, tallies) else continue }

  chart
}

pub fn tallies_of(evidence: Evidence) -> Tallies {
  crosscheck.tally_boats(readings_by_cell(evidence))
}

fn readings_by_cell(evidence: Evidence) -> Map<Cell, List<Reading>> {
  evidence.soundings
    .filter_map(((boat, sounding)) => evidence.reading_of(boat, sounding))
    .group_by(reading => reading.cell)
}

// Returns none if the sounding has expired, or its cell has no gauge that's reporting.
fn Evidence.reading_of(self, boat: Name, sounding: Sounding) -> Reading? {
  if soundings.is_expired(sounding.taken, @now) { return none }
  history = try @histories[try @river.gauge_for(sounding.cell)]

  // The bed's height above the gauge's zero doesn't depend on the river's level.
  bed = history.level_at(sounding.taken).high - sounding.depth
  Reading {
    boat,
    taken: sounding.taken,
    cell: sounding.cell,
    depth: history.level_at(@now).low - bed,
  }
}

// Returns none unless a trusted boat has sounded the cell.
fn water_of(readings: [Reading], tallies: Tallies) -> Water? {
  trusted = readings.filter(reading => crosscheck.standing(tallies, reading.boat).is_trusted)
  visited = (try trusted.max_by(reading => reading.taken)).taken
  credible = readings.filter(reading => is_credible(reading, tallies, visited))
  shallowest = credible.min_by(reading => reading.depth) else panic("a trusted reading is credible")
  Water { depth: shallowest.depth, sounded: shallowest.taken, visited }
}

// Even a boat that reads shallow may have found a new bar, so it's believed until a trusted boat
// has been there since.
fn is_credible(reading: Reading, tallies: Tallies, visited: Moment) -> Bool {
  crosscheck.standing(tallies, reading.boat) is not :reads_shallow or reading.taken >= visited
}
