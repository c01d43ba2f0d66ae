// The stored evidence. It's kept as it was reported, and corrected only when someone asks, so the
// order in which boats and gauges reach a signal doesn't matter.
import server/saved_state
import server/store
import ./refusal { Refusal }
import ./units { Height, Name }

// A sender's clock may be this far ahead of the server's.
const max_clock_skew = 5m

const level_lifetime = 30 * 24h
const max_levels_per_gauge = 50_000  // This is more than one a minute.

pub type State { levels: store.Table<(Name, Moment), Height> = store.Table() }

pub State is store.Tables

pub const database = saved_state.Database<State>.new()

pub State is saved_state.Stored {
  fn rules(_before: State, _after: State, edit _tx: saved_state.Tx) {}
}

// A second report for the same time replaces the first, so that a gauge can correct a mistake.
pub fn State.record_level(edit self, gauge: Name, taken: Moment, height: Height, now: Moment) {
  if taken > now + max_clock_skew { fail Refusal.future }
  if now - taken >= level_lifetime { fail Refusal.expired }
  is_new = not @levels.has((gauge, taken))
  if is_new and @levels.count_under(gauge) >= max_levels_per_gauge { fail Refusal.full }
  @levels.put((gauge, taken), height)
}
