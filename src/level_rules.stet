// The rules for a river's level, as README.md and NOTES.md give them. Only claims use these, and
// they share no constant with the code that they check.
part of levels

pub spec fn History.is_reporting(self, now: Moment) -> Bool {
  any report in @reports { now - report.taken <= 48h }
}

// The least that the river can have risen since a sounding that's dated `from`, in centimeters,
// which is negative for a fall. The chart goes by way of the gauge's zero, and is proved to add
// just as much.
pub spec fn History.least_rise(self, from: Moment, to: Moment) -> Int {
  @safe_height(to).units - @levels_in_period(from).possible.high.units
}

pub proof fn rise_is_never_overstated(history: History, from: Moment, to: Moment) {
  // Doubt about either level never adds water.
  claim every before: Meters {
    every after: Meters {
      if history.levels_in_period(from).possible.allows(before)
          and history.levels_at(to).possible.allows(after) {
        history.least_rise(from, to) <= after.units - before.units
      }
    }
  }

  // Whatever the rules for levels, water is only added for a rise that the gauge has reported.
  claim if from <= to { has_risen_by(history.reports, history.least_rise(from, to)) }

  rise_was_reported(
    history,
    from,
    to,
    history.levels_at(from).possible,
    history.levels_at(to).possible,
  )
}

// Whether a level takes in both ends of the ten minutes and each report in them, and is no wider.
spec fn History.covers_period(
  self,
  level: Level,
  start: Moment,
  at_start: Level,
  at_end: Level,
) -> Bool {
  ends = [at_start, at_end]
  (every end in ends { level.low <= end.low and end.high <= level.high })
    and (every report in @reports {
      if start <= report.taken and report.taken - start < 10m { level.allows(report.height) }
    })
    and ((any end in ends { end.high == level.high }) or @was_reported(level.high, start))
    and ((any end in ends { end.low == level.low }) or @was_reported(level.low, start))
}

spec fn History.was_reported(self, height: Meters, start: Moment) -> Bool {
  any report in @reports {
    report.height == height and start <= report.taken and report.taken - start < 10m
  }
}

// Whether some report is this many centimeters above an earlier one. It's always true of a fall.
spec fn has_risen_by(reports: [Report], rise: Int) -> Bool {
  rise <= 0 or any j in 0..reports.size {
    any i in 0..j { rise <= reports[j].height.units - reports[i].height.units }
  }
}

pub spec fn Level.allows(self, height: Meters) -> Bool { @low <= height <= @high }

// Whether `time` is between these reports, and they're at most 48 hours apart.
spec fn spans(before: Report, after: Report, time: Moment) -> Bool {
  before.taken <= time < after.taken and after.taken - before.taken <= 48h
}

spec fn takes_in_line(level: Level, before: Report, after: Report, time: Moment) -> Bool {
  gap = (after.taken - before.taken).micros()
  rise = (after.height.units - before.height.units) * (time - before.taken).micros()
  (level.low.units - before.height.units) * gap
    <= rise
    <= (level.high.units - before.height.units) * gap
}

// Whether a level is the line from one report to the other, rounded down and up to a centimeter.
spec fn is_on_line(level: Level, before: Report, after: Report, time: Moment) -> Bool {
  gap = (after.taken - before.taken).micros()
  rise = (after.height.units - before.height.units) * (time - before.taken).micros()
  low = (level.low.units - before.height.units) * gap
  high = (level.high.units - before.height.units) * gap
  rise - gap < low <= rise <= high < rise + gap
}

spec fn micros_from(report: Report, time: Moment) -> Int {
  (time.micros() - report.taken.micros()).abs()
}

// Whether a level is a report, give or take 2 cm for each whole hour since or until it.
spec fn is_drifted(level: Level, report: Report, time: Moment) -> Bool {
  drift = 2 * (micros_from(report, time) / 3_600_000_000)
  level.low.units == report.height.units - drift and level.high.units == report.height.units + drift
}

spec fn is_widened(level: Level, before: Report, after: Report, time: Moment) -> Bool {
  nearer = if micros_from(before, time) <= micros_from(after, time) { before } else { after }
  any drift: Level {
    any line: Level {
      is_drifted(drift, nearer, time)
        and is_on_line(line, before, after, time)
        and level.low == min(drift.low, line.low)
        and level.high == max(drift.high, line.high)
    }
  }
}
