// The stored evidence. It's kept as it was reported, and corrected only when someone asks, so the
// order in which boats and gauges reach a signal doesn't matter.
import server/saved_state
import server/store
import ./chart { Evidence }
import ./grid { Cell }
import ./levels { History, Report }
import ./refusal { Refusal }
import ./river { River }
import ./soundings { Sounding }
import ./units { Depth, Height, Name }

part state/uploads, state/reports, state/expiry, state/evidence

// A sender's clock may be this far ahead of the server's.
const max_clock_skew = 5m

type LevelKey = (Name, Moment)           // the gauge, and when it was read
type SoundingKey = (Name, Moment, Cell)  // the boat, the start of the ten minutes, and the cell

pub type State {
  levels: store.Table<LevelKey, Height> = store.Table(),
  soundings: store.Table<SoundingKey, Depth> = store.Table(),
}

pub State is store.Tables

pub const database = saved_state.Database<State>.new()

pub fn State.new() -> State { State {} }

pub State is saved_state.Stored {
  // This runs after every change, and nothing is saved if a rule is broken.
  fn rules(before: State, after: State, edit tx: saved_state.Tx) {
    now = tx.now
    shoals_are_kept = after.soundings.all_changes(before.soundings, (key, old_depth, new_depth) => {
      match (old_depth, new_depth) {
        (none, _) => true
        (some(earlier), some(later)) => later <= earlier
        (some(_), none) => soundings.is_expired(key.1, now)
      }
    })

    is_kept =
      tx.keeps_rule("a sounding is never deepened, or removed before it expires", shoals_are_kept)
    proved require is_kept
  }
}
