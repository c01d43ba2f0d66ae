// Works out how high the river stood at a gauge, from the reports that the gauge has sent.
import ./soundings { Estimate }
import ./units { Depth, Height, Meters }

part level_rules, proofs/levels

// Between reports that are farther apart than this, the river may have left the straight line. And
// a gauge that has been silent for longer doesn't say where it stands now.
const max_gap = 48h

// Away from its reports, the river is taken to have moved by up to this much in each whole hour.
const hourly_drift: Meters = 0.02

// One report may be mistyped, so it raises the present level by this much at most.
const max_lone_rise: Meters = 0.5

// A report that's farther from its neighbor than this, and so much more for each whole hour between
// them, is taken for a typo.
const max_jump: Meters = 1
const max_hourly_change: Meters = 0.1

pub data Report { taken: Moment, height: Height }

pub fn Report.is_current(self, now: Moment) -> Bool { now - @taken <= max_gap }

// The river stood somewhere in this range. A captain is told the end that gives less water.
pub data Level { low: Meters, high: Meters }

fn Report.level(self) -> Level { Level { low: @height, high: @height } }

// The narrowest range that takes in both.
fn Level.joined(self, other: Level) -> Level {
  Level { low: min(@low, other.low), high: max(@high, other.high) }
}

// `possible` is wherever the river may have stood. `line` is where it stood if it kept to the
// straight line between its gauge's reports, however far apart they are.
pub data Levels { possible: Level, line: Level }

fn Levels.joined(self, other: Levels) -> Levels {
  Levels { possible: @possible.joined(other.possible), line: @line.joined(other.line) }
}

// One gauge's reports, of which there's at least one.
pub type History { pub readonly reports: List<Report> }
  where reports.size > 0, every i in 1..reports.size { reports[i - 1].taken < reports[i].taken }

pub fn History.if_any(take reports: List<Report>) -> History? {
  if reports.is_empty() { none } else { History { reports } }
}

// Returns none if there's no report from the last two days.
pub fn History.safe_height_if_reporting(self, now: Moment) -> Meters? {
  claim (result is not none) == @is_reporting(now)
  claim if result is some(level) { level == @safe_height(now) }

  if @reports[@reports.size - 1].is_current(now) { @safe_height(now) } else { none }
}

// README.md's present level, which is the height that a captain can count on. A big rise counts
// once a second report bears it out.
pub fn History.safe_height(self, now: Moment) -> Meters {
  claim result <= @levels_at(now).possible.low

  // Whatever the latest report says, it adds half a meter at most to the one before it.
  claim if @reports.size >= 2 {
    result.units <= @reports[@reports.size - 2].height.units + 50
  }

  // Nothing more is taken off.
  claim result == @levels_at(now).possible.low
    or (@reports.size >= 2 and result.units == @reports[@reports.size - 2].height.units + 50)

  lowest = @levels_at(now).possible.low
  last_but_one = @reports.get(@reports.size - 2) else return lowest
  min(lowest, last_but_one.height + max_lone_rise)
}

// What a sounding that's dated `start` would show if the gauge stood at zero.
pub fn History.depth_at_zero(self, depth: Depth, start: Moment) -> Estimate {
  claim result.least == depth - @levels_in_period(start).possible.high
  claim result.most == depth - @levels_in_period(start).possible.low

  // The likely depth is by the middle of the line, rounded down, so no gap changes it.
  spec on_line = @levels_in_period(start).line
  claim 0 <= 2 * (depth.units - result.likely.units) - on_line.low.units - on_line.high.units <= 1

  Levels { possible, line } = @levels_in_period(start)
  likely = depth - Meters.units((line.low + line.high).units.ceil_div(2))
  Estimate { least: depth - possible.high, likely, most: depth - possible.low }
}

// A sounding may be from any time in its ten minutes, so this is all that the river did in them.
pub fn History.levels_in_period(self, start: Moment) -> Levels {
  spec at_start = @levels_at(start)
  spec at_end = @levels_at(start + (10m - 1us))
  claim @covers_period(result.possible, start, at_start.possible, at_end.possible)
  claim @covers_period(result.line, start, at_start.line, at_end.line)

  end = soundings.period_end(start)
  var covered = @levels_at(start).joined(@levels_at(end))
  from = @reports.partition_point(report => report.taken < start)
  to = @reports.partition_point(report => report.taken <= end)

  // The reports are in order, so `from..to` has just those of the ten minutes.
  prove every i in 0..@reports.size { (from <= i) == (start <= @reports[i].taken) }
  prove every i in 0..@reports.size { (i < to) == (@reports[i].taken <= end) }
  for i in from..to {
    reported = @reports[i].level()
    covered = covered.joined(Levels { possible: reported, line: reported })
  }

  covered
}

pub fn History.levels_at(self, time: Moment) -> Levels {
  claim result.possible.low <= result.possible.high
  claim any next in 0..=@reports.size { comes_from(result.possible, @reports, next, time) }

  // However far apart two reports are, the line is interpolated, and what's possible takes it in.
  claim every i in 1..@reports.size {
    if @reports[i - 1].taken <= time < @reports[i].taken {
      is_on_line(result.line, @reports[i - 1], @reports[i], time)
    }
  }

  claim every i in 1..@reports.size {
    if @reports[i - 1].taken <= time < @reports[i].taken {
      takes_in_line(result.possible, @reports[i - 1], @reports[i], time)
    }
  }

  // Between two reports that are close enough, only the line is possible.
  claim every i in 1..@reports.size {
    if spans(@reports[i - 1], @reports[i], time) {
      is_on_line(result.possible, @reports[i - 1], @reports[i], time)
    }
  }

  // In a longer gap, it drifts from the nearer report, and is just wide enough for the line too.
  claim every i in 1..@reports.size {
    (before, after) = (@reports[i - 1], @reports[i])
    if before.taken <= time < after.taken and not spans(before, after, time) {
      is_widened(result.possible, before, after, time)
    }
  }

  // Before the first report and after the last, the line stays at that one, and the river drifts.
  spec first = @reports[0]
  spec last = @reports[@reports.size - 1]
  claim if time < first.taken { is_drifted(result.possible, first, time) }
  claim if time >= last.taken { is_drifted(result.possible, last, time) }
  claim if time < first.taken {
    result.line.low == first.height and result.line.high == first.height
  }

  claim if time >= last.taken {
    result.line.low == last.height and result.line.high == last.height
  }

  next = @reports.partition_point(report => report.taken <= time)

  // The reports are in order, so `time` is in no gap but the one that ends at `next`.
  prove every i in 0..next { @reports[i].taken <= @reports[next - 1].taken }
  prove every i in next..@reports.size { @reports[next].taken <= @reports[i].taken }

  if next == 0 or next == @reports.size {
    nearest = @reports[max(next - 1, 0)]
    return Levels { possible: drifted(nearest, time), line: nearest.level() }
  }

  (before, after) = (@reports[next - 1], @reports[next])
  line = interpolated(before, after, time)
  if after.taken - before.taken <= max_gap { return Levels { possible: line, line } }
  nearer = if time - before.taken <= after.taken - time { before } else { after }
  Levels { possible: drifted(nearer, time).joined(line), line }
}

fn interpolated(before: Report, after: Report, time: Moment) -> Level {
  require before.taken <= time < after.taken
  claim min(before.height, after.height) <= result.low <= result.high
  claim result.high <= max(before.height, after.height)
  claim is_on_line(result, before, after, time)

  (elapsed, gap) = ((time - before.taken).micros(), (after.taken - before.taken).micros())
  rise = (after.height - before.height).units
  least = rise.mul_div(elapsed, gap, :floor) else panic("it's a part of the rise")
  most = rise.mul_div(elapsed, gap, :ceiling) else panic("it's a part of the rise")
  Level { low: before.height + Meters.units(least), high: before.height + Meters.units(most) }
}

fn drifted(report: Report, time: Moment) -> Level {
  claim is_drifted(result, report, time)

  drift = hourly_drift * hours_apart(report.taken, time)
  Level { low: report.height - drift, high: report.height + drift }
}

// Whether a river could have gone from one report to the other. A mistyped height would otherwise
// be added to every depth near the gauge.
pub fn is_plausible(a: Report, b: Report) -> Bool {
  (a.height - b.height).abs() <= max_jump + max_hourly_change * hours_apart(a.taken, b.taken)
}

fn hours_apart(a: Moment, b: Moment) -> Int { (max(a, b) - min(a, b)) / 1h }
