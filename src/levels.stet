// Works out how high the river stood at a gauge, from the reports that the gauge has sent.
import ./units { Height, Meters }

// Reports that are farther apart than this don't say what the river did between them, and a gauge
// that has been silent for longer doesn't say where it stands now.
const max_gap = 48h

// Away from its reports, the river is taken to have moved by up to this much in each whole hour.
const hourly_drift: Meters = 0.02

pub data Report { taken: Moment, height: Height }

pub fn Report.is_current(self, now: Moment) -> Bool { now - @taken <= max_gap }

// The river stood somewhere in this range. Callers use the end that gives less water.
pub data Level { low: Meters, high: Meters }

// One gauge's reports, of which there's at least one.
pub type History { reports: List<Report> }
  where reports.size > 0, every i in 1..reports.size { reports[i - 1].taken < reports[i].taken }

// Returns none if there's no report from the last two days.
pub fn History.if_current(take reports: List<Report>, now: Moment) -> History? {
  if (try reports.last()).is_current(now) { History { reports } } else { none }
}

pub fn History.level_at(self, time: Moment) -> Level {
  next = @reports.partition_point(report => report.taken <= time)
  if next == 0 { return drifted(@reports[0], time) }
  before = @reports[next - 1]
  after = @reports.get(next) else return drifted(before, time)
  if after.taken - before.taken <= max_gap { return interpolated(before, after, time) }
  drifted(if time - before.taken <= after.taken - time { before } else { after }, time)
}

fn interpolated(before: Report, after: Report, time: Moment) -> Level {
  require before.taken <= time < after.taken
  claim min(before.height, after.height) <= result.low <= result.high
  claim result.high <= max(before.height, after.height)

  gap = (after.taken - before.taken).micros()
  rise = (after.height - before.height).units * (time - before.taken).micros()
  Level {
    low: before.height + Meters.units(rise.floor_div(gap)),
    high: before.height + Meters.units(rise.ceil_div(gap)),
  }
}

fn drifted(report: Report, time: Moment) -> Level {
  drift = hourly_drift * hours_apart(report.taken, time)
  Level { low: report.height - drift, high: report.height + drift }
}

// Whether a river could have gone from one report to the other: by a meter, and 10 cm an hour. A
// mistyped height would otherwise be added to every depth near the gauge.
pub fn is_plausible(a: Report, b: Report) -> Bool {
  (a.height - b.height).abs() <= Meters(1) + Meters.units(10) * hours_apart(a.taken, b.taken)
}

fn hours_apart(a: Moment, b: Moment) -> Int { (max(a, b) - min(a, b)) / 1h }
