// The terms and lemmas that show that a rise is never more than the gauge has reported.
part of levels

// Whether a level comes from the reports on each side of `time`, of which `next` is the later.
spec fn comes_from(level: Level, reports: [Report], next: Int, time: Moment) -> Bool {
  if not 0 <= next <= reports.size or reports.size == 0 { return false }
  if next == 0 {
    return time < reports[0].taken and level.allows(reports[0].height)
  }

  before = reports[next - 1]
  if time < before.taken { return false }
  after = reports.get(next) else return level.allows(before.height)
  if time >= after.taken { return false }
  if spans(before, after, time) {
    return is_on_line(level, before, after, time)
      and min(before.height, after.height)
        <= level.low
        <= level.high
        <= max(before.height, after.height)
  }

  level.allows(if time - before.taken <= after.taken - time { before.height } else { after.height })
}

proof fn line_keeps_falling(
  before: Report,
  after: Report,
  from: Moment,
  to: Moment,
  earlier: Level,
  later: Level,
) {
  require spans(before, after, from) and spans(before, after, to) and from <= to
  require is_on_line(earlier, before, after, from) and is_on_line(later, before, after, to)
  claim if after.height <= before.height { later.low <= earlier.high }
}

proof fn rise_was_reported(
  history: History,
  from: Moment,
  to: Moment,
  earlier: Level,
  later: Level,
) {
  spec reports = history.reports
  claim every a in 0..=reports.size {
    every b in 0..=reports.size {
      if from <= to
          and comes_from(earlier, reports, a, from)
          and comes_from(later, reports, b, to) {
        has_risen_by(reports, later.low.units - earlier.high.units)
      }
    }
  } by {
    rise_between(history, from, to, earlier, later, a, b)
  }
}

proof fn rise_between(
  history: History,
  from: Moment,
  to: Moment,
  earlier: Level,
  later: Level,
  a: Int,
  b: Int,
) {
  require from <= to
  require comes_from(earlier, history.reports, a, from)
    and comes_from(later, history.reports, b, to)
  claim has_risen_by(history.reports, later.low.units - earlier.high.units)

  reports = history.reports
  if a == b and 0 < a < reports.size and spans(reports[a - 1], reports[a], from) {
    line_keeps_falling(reports[a - 1], reports[a], from, to, earlier, later)
  }
}
