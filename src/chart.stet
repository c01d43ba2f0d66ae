// Turns soundings into today's depths, cell by cell.
import ./crosscheck { Tallies }
import ./grid { Cell }
import ./levels { History }
import ./river { River }
import ./soundings { Reading, Sounding }
import ./units { Meters, Name }

// All that the server has been told, as of `now`.
pub data Evidence {
  now: Moment,
  river: River,
  histories: List<History?>,  // for each of the river's gauges, or none if it has no reports
  soundings: List<(Frozen<Name>, Sounding)>,  // each with its boat
} where histories.size == river.gauges.size

// The reports of the gauge that speaks for a cell, or none if it has no gauge that's reporting.
pub spec fn Evidence.history_for(self, cell: Cell) -> History? {
  history = try try @histories.get(try @river.gauge_for(cell))
  if history.is_reporting(@now) { history } else { none }
}

// Whether a confirmed boat has sounded the same cell in a later ten minutes.
pub spec fn Evidence.is_rechecked(self, sounding: Sounding, tallies: Tallies) -> Bool {
  any (boat, later) in @soundings {
    later.cell == sounding.cell
      and later.taken > sounding.taken
      and crosscheck.standing(tallies, boat) is :confirmed
  }
}

// What's known of a cell.
pub data Water {
  depth: Meters,
  sounded: Moment,  // when the sounding that gives this depth was taken
  visited: Moment,  // when a trusted boat last sounded the cell
}

// A cell that isn't in the chart is unmeasured.
pub type Chart = Map<Cell, Water>

pub fn draw(evidence: Evidence) -> Chart {
  spec tallies = tallies_of(evidence)

  // A cell is charted only on the word of a trusted boat, from less than 14 days ago.
  claim every cell, water in result {
    any (boat, sounding) in evidence.soundings {
      sounding.cell == cell
        and sounding.taken == water.visited
        and evidence.now - sounding.taken < 14 * 24h
        and crosscheck.standing(tallies, boat).is_trusted
    }
  }

  // Its depth is never a blend. It's one sounding, plus the least that the river has risen since.
  claim every cell, water in result {
    evidence.history_for(cell) is some(history) and any (_, sounding) in evidence.soundings {
      sounding.cell == cell
        and sounding.taken == water.sounded
        and evidence.now - sounding.taken < 14 * 24h
        and water.depth.units
          == sounding.depth.units + history.least_rise(sounding.taken, evidence.now)
    }
  }

  // No sounding shows less, unless its boat is outvoted and a confirmed one has been there since.
  claim every (boat, sounding) in evidence.soundings {
    if evidence.now - sounding.taken < 14 * 24h
        and evidence.history_for(sounding.cell) is some(history)
        and result.get(sounding.cell) is some(water) {
      water.depth.units <= sounding.depth.units + history.least_rise(sounding.taken, evidence.now)
        or (crosscheck.standing(tallies, boat) is :reads_shallow
          and evidence.is_rechecked(sounding, tallies))
    }
  }

  // Nothing that a trusted boat has sounded is left out, or is later than the cell's last visit.
  claim every (boat, sounding) in evidence.soundings {
    if evidence.now - sounding.taken < 14 * 24h
        and evidence.history_for(sounding.cell) is not none
        and crosscheck.standing(tallies, boat).is_trusted {
      result.get(sounding.cell) is some(water) and sounding.taken <= water.visited
    }
  }

  // Wherever a gauge is reporting, each unexpired sounding has a reading and a level to go with it.
  prove every (boat, sounding) in evidence.soundings {
    if evidence.now - sounding.taken < 14 * 24h
        and evidence.history_for(sounding.cell) is not none {
      evidence.reading_of(boat, sounding) is not none
        and evidence.safe_height_for(sounding.cell) is not none
    }
  }

  at_todays_level(draw_at_zero(evidence), evidence)
}

fn at_todays_level(at_zero: Chart, evidence: Evidence) -> Chart {
  claim every cell, water in result {
    at_zero.get(cell) is some(base)
      and evidence.safe_height_for(cell) is some(level)
      and water.depth.units == base.depth.units + level.units
      and water.sounded == base.sounded
      and water.visited == base.visited
  }

  claim every cell, _ in at_zero {
    if evidence.safe_height_for(cell) is not none { result.has(cell) }
  }

  var chart = Chart()
  for cell, water in at_zero {
    level = evidence.safe_height_for(cell) else continue
    chart[cell] = Water { ..water, depth: water.depth + level }
  }

  chart
}

// Returns none if the cell has no gauge that's reporting.
fn Evidence.safe_height_for(self, cell: Cell) -> Meters? {
  claim (result is not none) == (@history_for(cell) is not none)
  claim if result is some(level) and @history_for(cell) is some(history) {
    level == history.safe_height(@now)
  }

  history = try @histories[try @river.gauge_for(cell)]
  history.safe_height_if_reporting(@now)
}

// The chart as it would be if every gauge stood at zero.
fn draw_at_zero(evidence: Evidence) -> Chart {
  spec tallies = tallies_of(evidence)

  claim every cell, water in result {
    any (boat, sounding) in evidence.soundings {
      sounding.cell == cell
        and sounding.taken == water.visited
        and evidence.now - sounding.taken < 14 * 24h
        and crosscheck.standing(tallies, boat).is_trusted
    }
  }

  claim every cell, water in result {
    any (boat, sounding) in evidence.soundings {
      evidence.reading_of(boat, sounding) is some(reading)
        and reading.cell == cell
        and reading.taken == water.sounded
        and reading.depth.least == water.depth
    }
  }

  claim every (boat, sounding) in evidence.soundings {
    if evidence.reading_of(boat, sounding) is some(reading)
        and result.get(sounding.cell) is some(water) {
      water.depth <= reading.depth.least
        or (crosscheck.standing(tallies, boat) is :reads_shallow
          and evidence.is_rechecked(sounding, tallies))
    }
  }

  claim every (boat, sounding) in evidence.soundings {
    if evidence.reading_of(boat, sounding) is not none
        and crosscheck.standing(tallies, boat).is_trusted {
      result.get(sounding.cell) is some(water) and sounding.taken <= water.visited
    }
  }

  by_cell = readings_by_cell(evidence)

  // The later reading that sets one aside comes from a later sounding of the same cell.
  prove every (boat, sounding) in evidence.soundings {
    if evidence.reading_of(boat, sounding) is some(reading)
        and is_set_aside(reading, by_cell[sounding.cell], tallies) {
      evidence.is_rechecked(sounding, tallies)
    }
  }

  chart = chart_of(by_cell, crosscheck.tally_boats(by_cell))

  // Each sounding's reading is among its cell's, so it limits the depth unless it's set aside.
  prove every (boat, sounding) in evidence.soundings {
    if evidence.reading_of(boat, sounding) is some(reading)
        and chart.get(sounding.cell) is some(water) {
      water.depth <= reading.depth.least or is_set_aside(reading, by_cell[sounding.cell], tallies)
    }
  }

  chart
}

fn chart_of(by_cell: Map<Cell, List<Reading>>, tallies: Tallies) -> Chart {
  claim every cell, water in result { by_cell.has(cell) and sums_up(water, by_cell[cell], tallies) }
  claim every cell, readings in by_cell {
    if is_vouched_for(readings, tallies) { result.has(cell) }
  }

  var chart = Chart()
  for cell, readings in by_cell { chart[cell] = water_of(readings, tallies) else continue }

  chart
}

pub fn tallies_of(evidence: Evidence) -> Tallies {
  claim crosscheck.are_fair(result, readings_by_cell(evidence))

  crosscheck.tally_boats(readings_by_cell(evidence))
}

fn readings_by_cell(evidence: Evidence) -> Map<Cell, List<Reading>> {
  claim every cell, group in result {
    every reading in group {
      reading.cell == cell and any (boat, sounding) in evidence.soundings {
        evidence.reading_of(boat, sounding) == reading
      }
    }
  }

  claim every (boat, sounding) in evidence.soundings {
    if evidence.reading_of(boat, sounding) is some(reading) {
      result.has(reading.cell) and result[reading.cell].has(reading)
    }
  }

  var by_cell = Map<Cell, List<Reading>>()
  for (boat, sounding) in evidence.soundings {
    reading = evidence.reading_of(boat, sounding) else continue
    by_cell.get_or_insert(sounding.cell, []).push(reading)
  }

  by_cell
}

// Returns none if the sounding has expired, or its cell has no gauge with any reports.
fn Evidence.reading_of(self, boat: Frozen<Name>, sounding: Sounding) -> Reading? {
  // Whether a sounding counts never depends on its depth or its boat.
  claim (result is not none)
    == (@now - sounding.taken < 14 * 24h
      and @river.gauge_for(sounding.cell) is some(gauge)
      and @histories[gauge] is not none)
  claim if result is some(reading) {
    reading.boat == boat and reading.cell == sounding.cell and reading.taken == sounding.taken
  }

  // A reading is its sounding, less the level of the cell's gauge in its ten minutes.
  claim if result is some(reading) {
    @river.gauge_for(sounding.cell) is some(gauge)
      and @histories[gauge] is some(history)
      and reading.depth == history.depth_at_zero(sounding.depth, sounding.taken)
  }

  if soundings.is_expired(sounding.taken, @now) { return none }
  history = try @histories[try @river.gauge_for(sounding.cell)]
  depth = history.depth_at_zero(sounding.depth, sounding.taken)
  Reading { boat, taken: sounding.taken, cell: sounding.cell, depth }
}

// Returns none unless a trusted boat has sounded the cell.
fn water_of(readings: [Reading], tallies: Tallies) -> Water? {
  claim (result is not none) == is_vouched_for(readings, tallies)
  claim if result is some(water) { sums_up(water, readings, tallies) }
  claim never panics

  trusted = readings.filter(reading => crosscheck.standing(tallies, reading.boat).is_trusted)
  visited = (try trusted.max_by(reading => reading.taken)).taken
  confirmed = trusted.filter(reading => crosscheck.standing(tallies, reading.boat) is :confirmed)
  rechecked = confirmed.max_by(reading => reading.taken)?.taken
  credible = readings.filter(reading => is_credible(reading, tallies, rechecked))
  shallowest =
    credible.min_by(reading => reading.depth.least) else panic("a trusted reading is credible")
  Water { depth: shallowest.depth.least, sounded: shallowest.taken, visited }
}

spec fn is_vouched_for(readings: [Reading], tallies: Tallies) -> Bool {
  any reading in readings { crosscheck.standing(tallies, reading.boat).is_trusted }
}

spec fn sums_up(water: Water, readings: [Reading], tallies: Tallies) -> Bool {
  (any reading in readings {
    reading.taken == water.visited and crosscheck.standing(tallies, reading.boat).is_trusted
  })
    and (any reading in readings {
      reading.taken == water.sounded and reading.depth.least == water.depth
    })
    and every reading in readings {
      (water.depth <= reading.depth.least or is_set_aside(reading, readings, tallies))
        and (reading.taken <= water.visited
          or not crosscheck.standing(tallies, reading.boat).is_trusted)
    }
}

spec fn is_set_aside(reading: Reading, readings: [Reading], tallies: Tallies) -> Bool {
  crosscheck.standing(tallies, reading.boat) is :reads_shallow and any later in readings {
    later.taken > reading.taken and crosscheck.standing(tallies, later.boat) is :confirmed
  }
}

// Even a boat that reads shallow may have found a new bar, so it's believed until a confirmed boat
// has been there since. `rechecked` is when one last was.
fn is_credible(reading: Reading, tallies: Tallies, rechecked: Moment?) -> Bool {
  crosscheck.standing(tallies, reading.boat) is not :reads_shallow
    or not (rechecked is some(time) and time > reading.taken)
}
