// The stored evidence. It's kept as it was reported, and corrected only when someone asks, so the
// order in which boats and gauges reach a signal doesn't matter.
import server/saved_state
import server/store
import ./chart { Evidence }
import ./grid { Cell }
import ./levels { History, Report }
import ./refusal { Refusal }
import ./river { River }
import ./soundings { Sounding }
import ./units { Depth, Height, Name }

// A sender's clock may be this far ahead of the server's.
const max_clock_skew = 5m

// The report that corrects a sounding can be as much as two weeks older than it.
const level_lifetime = 30 * 24h
const max_levels_per_gauge = 50_000  // This is more than one a minute.

// A boat that's under way all day and night at 20 km/h stores about 150,000 in two weeks.
const max_soundings_per_boat = 250_000
const max_soundings = 2_000_000

pub type State {
  levels: store.Table<(Name, Moment), Height> = store.Table(),
  soundings: store.Table<(Name, Moment, Cell), Depth> = store.Table(),
}

pub State is store.Tables

pub const database = saved_state.Database<State>.new()

pub fn State.new() -> State { State {} }

pub State is saved_state.Stored {
  // This runs after every change, and nothing is saved if a rule is broken.
  fn rules(before: State, after: State, edit tx: saved_state.Tx) {
    now = tx.now
    shoals_are_kept = after.soundings.all_changes(before.soundings, (key, old_depth, new_depth) => {
      match (old_depth, new_depth) {
        (none, _) => true
        (some(earlier), some(later)) => later <= earlier
        (some(_), none) => soundings.is_expired(key.1, now)
      }
    })

    tx.guard_rule("a sounding is never deepened, or removed before it expires", shoals_are_kept)
  }
}

pub fn State.evidence(self, river: River, now: Moment) -> Evidence {
  Evidence {
    now,
    river,
    histories: river.gauges.map(gauge => @history(gauge.name, now)),
    soundings: @soundings.all().map(row => {
      (boat, taken, cell) = row.key()
      (boat, Sounding { taken, cell, depth: row.value() })
    }),
  }
}

// Removes at most `limit` expired rows, and returns how many that was.
pub fn State.remove_expired(edit self, now: Moment, limit: Size) -> Size {
  var removed: Size = 0
  for boat in senders(previous => @soundings.all().after(previous).limit(1).keys().first()?.0) {
    expired = @soundings.all()
      .under(boat)
      .before((boat, now - soundings.lifetime))
      .limit(limit - removed)
      .keys()
    for key in expired { @soundings.remove(key) }
    removed += expired.size
  }

  for gauge in senders(previous => @levels.all().after(previous).limit(1).keys().first()?.0) {
    expired =
      @levels.all().under(gauge).before((gauge, now - level_lifetime)).limit(limit - removed).keys()
    for key in expired { @levels.remove(key) }
    removed += expired.size
  }

  removed
}

// Lists the names in a table, including any that no longer have a token, without visiting each row.
fn senders(first_after: fn(Name?) -> Name?) -> List<Name> {
  var names = List<Name>()
  while first_after(names.last()) is some(name) { names.push(name) }
  names
}

// ## Soundings

// A line of an upload that wasn't stored. The first line is 1.
pub data Skipped { line: Int, reason: Refusal }

// Stores an upload, in which none is a line that couldn't be read. One bad line, such as a glitch
// in a position, doesn't hold back the others. If this fails, the caller has to discard the state.
pub fn State.record_upload(
  edit self,
  boat: Name,
  upload: [Sounding?],
  river: River,
  now: Moment,
) -> List<Skipped> {
  var skipped = List<Skipped>()
  for index, line in upload {
    {
      sounding = line else fail Refusal.bad
      check_sounding(sounding, river, now)
      @keep_shallowest(
        (boat, soundings.period_start(sounding.taken), sounding.cell),
        sounding.depth,
      )
    } catch reason {
      skipped.push(Skipped { line: index + 1, reason })
    }
  }

  is_over_quota = @soundings.count_under(boat) > max_soundings_per_boat
  if is_over_quota or @soundings.size() > max_soundings { fail Refusal.full }
  skipped
}

fn check_sounding(sounding: Sounding, river: River, now: Moment) {
  if sounding.taken > now + max_clock_skew { fail Refusal.future }
  if soundings.is_expired(soundings.period_start(sounding.taken), now) { fail Refusal.expired }
  if river.gauge_for(sounding.cell) is none { fail Refusal.no_gauge }
}

fn State.keep_shallowest(edit self, key: (Name, Moment, Cell), depth: Depth) {
  claim @soundings.row(key) == min(depth, (old @soundings).row(key) else depth)
  claim @soundings.differs_only_at(old @soundings, key)

  if @soundings.get(key) is some(stored) and stored <= depth { return }
  @soundings.put(key, depth)
}

// ## Levels

// A second report for the same time replaces the first, so that a gauge can correct a mistake.
pub fn State.record_level(edit self, gauge: Name, report: Report, now: Moment) {
  if report.taken > now + max_clock_skew { fail Refusal.future }
  if now - report.taken >= level_lifetime { fail Refusal.expired }

  key = (gauge, report.taken)
  earlier = first_report(@levels.all().under(gauge).before(key).reversed())
  later = first_report(@levels.all().under(gauge).after(key))
  for neighbor in [earlier, later] {
    if neighbor is some(other) and not levels.is_plausible(report, other) { fail Refusal.jump }
  }

  is_new = not @levels.has(key)
  if is_new and @levels.count_under(gauge) >= max_levels_per_gauge { fail Refusal.full }
  @levels.put(key, report.height)
}

pub fn State.latest_report(self, gauge: Name) -> Report? {
  first_report(@levels.all().under(gauge).reversed())
}

// Returns none if the gauge has gone silent.
fn State.history(self, gauge: Name, now: Moment) -> History? {
  rows = @levels.all().under(gauge)
  History.if_current(rows.map(row => Report { taken: row.key().1, height: row.value() }), now)
}

fn first_report(take rows: store.Iter<(Name, Moment), Height>) -> Report? {
  row = try rows.next()
  Report { taken: row.key().1, height: row.value() }
}
