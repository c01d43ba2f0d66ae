// The stored evidence. It's kept as it was reported, and corrected only when someone asks, so the
// order in which boats and gauges reach a signal doesn't matter.
import server/saved_state
import server/store
import ./levels { History, Report }
import ./refusal { Refusal }
import ./units { Height, Name }

// A sender's clock may be this far ahead of the server's.
const max_clock_skew = 5m

const level_lifetime = 30 * 24h
const max_levels_per_gauge = 50_000  // This is more than one a minute.

pub type State { levels: store.Table<(Name, Moment), Height> = store.Table() }

pub State is store.Tables

pub const database = saved_state.Database<State>.new()

pub State is saved_state.Stored {
  fn rules(_before: State, _after: State, edit _tx: saved_state.Tx) {}
}

// ## Levels

// A second report for the same time replaces the first, so that a gauge can correct a mistake.
pub fn State.record_level(edit self, gauge: Name, report: Report, now: Moment) {
  if report.taken > now + max_clock_skew { fail Refusal.future }
  if now - report.taken >= level_lifetime { fail Refusal.expired }

  key = (gauge, report.taken)
  earlier = first_report(@levels.all().under(gauge).before(key).reversed())
  later = first_report(@levels.all().under(gauge).after(key))
  for neighbor in [earlier, later] {
    if neighbor is some(other) and not levels.is_plausible(report, other) { fail Refusal.jump }
  }

  is_new = not @levels.has(key)
  if is_new and @levels.count_under(gauge) >= max_levels_per_gauge { fail Refusal.full }
  @levels.put(key, report.height)
}

pub fn State.latest_report(self, gauge: Name) -> Report? {
  first_report(@levels.all().under(gauge).reversed())
}

// Returns none if the gauge has gone silent.
pub fn State.history(self, gauge: Name, now: Moment) -> History? {
  rows = @levels.all().under(gauge)
  History.if_current(rows.map(row => Report { taken: row.key().1, height: row.value() }), now)
}

fn first_report(take rows: store.Iter<(Name, Moment), Height>) -> Report? {
  row = try rows.next()
  Report { taken: row.key().1, height: row.value() }
}
