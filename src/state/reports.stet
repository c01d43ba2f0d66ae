// Stores gauges' reports of the level, within each gauge's quota.
part of state

const max_levels_per_gauge = 50_000  // This is more than one a minute.

// A second report for the same time replaces the first, so that a gauge can correct a mistake.
pub fn State.record_level(edit self, gauge: Name, report: Report, now: Moment) {
  // A level that's accepted is stored under its gauge's name, and nothing else changes.
  claim if succeeds {
    @levels.row((gauge, report.taken)) == report.height
  } else {
    identical(self, old self)
  }

  claim @levels.differs_only_at(old @levels, (gauge, report.taken))
  claim identical(@soundings, old @soundings)

  // It's refused only for its time, for want of room, or because the gauge has said otherwise.
  claim if fails {
    report.taken - now > 5m
      or now - report.taken >= 30 * 24h
      or @levels.count_under(gauge) >= 50_000
      or any taken: Moment {
        @levels.row((gauge, taken)) is some(height)
          and not levels.is_plausible(report, Report { taken, height })
      }
  }

  if report.taken > now + max_clock_skew { fail Refusal.future }
  if is_level_expired(report.taken, now) { fail Refusal.expired }

  key: LevelKey = (gauge, report.taken)
  earlier = first_report(@levels.all().under(gauge).before(key).reversed())
  later = first_report(@levels.all().under(gauge).after(key))
  for neighbor in [earlier, later] {
    prove if neighbor is some(other) { @levels.row((gauge, other.taken)) == other.height }
    if neighbor is some(other) and not levels.is_plausible(report, other) { fail Refusal.jump }
  }

  is_new = not @levels.has(key)
  if is_new and @unexpired_level_count(gauge, now) >= max_levels_per_gauge { fail Refusal.full }
  @levels.put(key, report.height)
}

// An upload removes expired soundings to make room, but expired reports are only left out of the
// count. One of them may still be needed (`can_forget`), and they're few enough to wait for the
// sweep.
fn State.unexpired_level_count(self, gauge: Name, now: Moment) -> Int {
  expired = @levels.all().under(gauge).through((gauge, now - level_lifetime)).count()
  @levels.count_under(gauge) - expired
}

pub fn State.latest_report(self, gauge: Name) -> Report? {
  first_report(@levels.all().under(gauge).reversed())
}

fn first_report(take rows: store.Iter<LevelKey, Height>) -> Report? {
  (key, height) = try rows.limit(1).to_list().first()
  Report { taken: key.1, height }
}
