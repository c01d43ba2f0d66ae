// The stored evidence. It's kept as it was reported, and corrected only when someone asks, so the
// order in which boats and gauges reach a signal doesn't matter.
import server/saved_state
import server/store
import ./chart { Evidence }
import ./grid { Cell }
import ./levels { History, Report }
import ./refusal { Refusal }
import ./river { River }
import ./soundings { Sounding }
import ./units { Depth, Height, Name }

// A sender's clock may be this far ahead of the server's.
const max_clock_skew = 5m

// The report nearest to a sounding can be as much as two weeks older than it.
const level_lifetime = 30 * 24h
const max_levels_per_gauge = 50_000  // This is more than one a minute.

// A boat that's under way all day and night at 20 km/h stores about 150,000 in two weeks.
const max_soundings_per_boat = 250_000
const max_soundings = 2_000_000

type SoundingKey = (Name, Moment, Cell)

pub type State {
  levels: store.Table<(Name, Moment), Height> = store.Table(),
  soundings: store.Table<(Name, Moment, Cell), Depth> = store.Table(),
}

pub State is store.Tables

pub const database = saved_state.Database<State>.new()

pub fn State.new() -> State { State {} }

pub State is saved_state.Stored {
  // This runs after every change, and nothing is saved if a rule is broken.
  fn rules(before: State, after: State, edit tx: saved_state.Tx) {
    now = tx.now
    shoals_are_kept = after.soundings.all_changes(before.soundings, (key, old_depth, new_depth) => {
      match (old_depth, new_depth) {
        (none, _) => true
        (some(earlier), some(later)) => later <= earlier
        (some(_), none) => soundings.is_expired(key.1, now)
      }
    })

    is_kept =
      tx.keeps_rule("a sounding is never deepened, or removed before it expires", shoals_are_kept)
    proved require is_kept
  }
}

pub fn State.evidence(self, river: River, now: Moment) -> Evidence {
  claim result.now == now and result.river == river

  claim @are_all_listed(result.soundings)
  claim every i, gauge in river.gauges { @is_history_of(gauge.name, result.histories[i]) }

  Evidence {
    now,
    river,
    histories: river.gauges.map(gauge => @history(gauge.name)),
    soundings: @list_soundings(),
  }
}

// A boat's rows come together, and share one copy of its name.
fn State.list_soundings(self) -> List<(Frozen<Name>, Sounding)> {
  claim @are_all_listed(result)

  var listed = List<(Frozen<Name>, Sounding)>()
  listed.reserve(@soundings.size())
  for row in @soundings.all() {
    invariant every (boat, sounding) in listed {
      @soundings.row((boat.value, sounding.taken, sounding.cell)) == sounding.depth
    }

    invariant every key: SoundingKey {
      if @soundings.row(key) is some(depth) and _rest.rows_left().get(key) is none {
        has_row(listed, key, depth)
      }
    }

    (name, taken, cell) = row.key()
    boat = match listed.last() {
      some((previous, _)) if previous.value == name => previous
      else => Frozen.of(name)
    }

    listed.push((boat, Sounding { taken, cell, depth: row.value() }))
  }

  listed
}

// Whether the list has every stored sounding, and no others.
spec fn State.are_all_listed(self, listed: [(Frozen<Name>, Sounding)]) -> Bool {
  (every (boat, sounding) in listed {
    @soundings.row((boat.value, sounding.taken, sounding.cell)) == sounding.depth
  })
    and every key: SoundingKey {
      if @soundings.row(key) is some(depth) { has_row(listed, key, depth) }
    }
}

spec fn has_row(listed: [(Frozen<Name>, Sounding)], key: SoundingKey, depth: Depth) -> Bool {
  any (boat, sounding) in listed {
    boat.value == key.0 and sounding == Sounding { taken: key.1, cell: key.2, depth }
  }
}

// Removes at most `limit` expired rows, and returns how many that was.
pub fn State.remove_expired(edit self, now: Moment, limit: Size) -> Size {
  claim @keeps_fresh_soundings(old self, now)
  claim @keeps_fresh_levels(old self, now)

  var removed = @remove_expired_soundings(now, limit)
  for gauge in senders(previous => @levels.all().after(previous).limit(1).keys().first()?.0) {
    expired = @expired_levels(gauge, now, limit - removed)
    for key in expired { @levels.remove(key) }
    removed += expired.size
  }

  removed
}

fn State.remove_expired_soundings(edit self, now: Moment, limit: Size) -> Size {
  claim @keeps_fresh_soundings(old self, now) and identical(@levels, old @levels)

  var removed: Size = 0
  for boat in senders(previous => @soundings.all().after(previous).limit(1).keys().first()?.0) {
    removed += @remove_expired_of(boat, now, limit - removed)
  }

  removed
}

fn State.remove_expired_of(edit self, boat: Name, now: Moment, limit: Int) -> Size {
  claim @keeps_fresh_soundings(old self, now) and identical(@levels, old @levels)

  expired = @expired_soundings(boat, now, limit)
  for key in expired { @soundings.remove(key) }
  expired.size
}

// These two test each key, since a proof doesn't know how the store orders times.
fn State.expired_soundings(self, boat: Name, now: Moment, limit: Int) -> List<SoundingKey> {
  claim every key in result { now - key.1 >= 14 * 24h }

  oldest =
    @soundings.all().under(boat).through((boat, now - soundings.lifetime)).limit(limit).keys()
  oldest.filter(key => soundings.is_expired(key.1, now))
}

fn State.expired_levels(self, gauge: Name, now: Moment, limit: Int) -> List<(Name, Moment)> {
  claim every key in result { now - key.1 >= 30 * 24h }

  oldest = @levels.all().under(gauge).before((gauge, now - level_lifetime)).limit(limit).keys()
  oldest.filter(key => now - key.1 >= level_lifetime and not @begins_gap_in_use(key, now))
}

// A sounding in a gap is corrected from the reports at both ends, however old the earlier one is.
fn State.begins_gap_in_use(self, key: (Name, Moment), now: Moment) -> Bool {
  first_report(@levels.all().under(key.0).after(key)) is some(next)
    and not soundings.is_expired(next.taken, now)
}

spec fn State.keeps_fresh_soundings(self, was: State, now: Moment) -> Bool {
  every key: SoundingKey {
    @soundings.row(key) == was.soundings.row(key)
      or (@soundings.row(key) is none and now - key.1 >= 14 * 24h)
  }
}

spec fn State.keeps_fresh_levels(self, was: State, now: Moment) -> Bool {
  every key: (Name, Moment) {
    @levels.row(key) == was.levels.row(key)
      or (@levels.row(key) is none and now - key.1 >= 30 * 24h)
  }
}

// Lists the names in a table, including any that no longer have a token, without visiting each row.
fn senders(first_after: fn(Name?) -> Name?) -> List<Name> {
  var names = List<Name>()
  while first_after(names.last()) is some(name) { names.push(name) }
  names
}

// ## Soundings

// A line of an upload that wasn't stored. The first line is 1.
pub data Skipped { line: Int, reason: Refusal }

// Stores an upload, in which none is a line that couldn't be read. One bad line, such as a glitch
// in a position, doesn't hold back the others. If this fails, the caller has to discard the state.
pub fn State.record_upload(
  edit self,
  boat: Name,
  upload: [Sounding?],
  river: River,
  now: Moment,
) -> List<Skipped> {
  // Each line that isn't listed as skipped is stored, at no more than its depth.
  claim if succeeds {
    every index, line in upload {
      is_listed(result, index + 1) or (line is some(sounding) and @holds(boat, sounding))
    }
  }

  // A line is skipped only for cause, and an upload is refused only for want of room.
  claim if succeeds {
    every skip in result {
      1 <= skip.line <= upload.size and not is_usable(upload[skip.line - 1], river, now)
    }
  }

  claim fails == (@soundings.count_under(boat) > 250_000 or @soundings.size() > 2_000_000)

  // Expired rows may go. Nothing else changes but this boat's rows, each to a line that's shallower
  // than what it held. So an upload that's stored already changes no evidence.
  claim every key: SoundingKey {
    @comes_from(old self, key, boat, upload, river, now)
      or (@soundings.row(key) is none and now - key.1 >= 14 * 24h)
  }

  claim identical(@levels, old @levels)

  var skipped = List<Skipped>()
  for index, line in upload {
    invariant every i in 0..index {
      is_listed(skipped, i + 1)
        or (upload[i] is some(sounding)
          and is_usable(sounding, river, now)
          and @holds(boat, sounding))
    }

    {
      sounding = line else fail Refusal.bad
      check_sounding(sounding, river, now)
      @keep_shallowest(
        (boat, soundings.period_start(sounding.taken), sounding.cell),
        sounding.depth,
      )
    } catch reason {
      skipped.push(Skipped { line: index + 1, reason })
    }
  }

  @keep_to_limits(boat, max_soundings_per_boat, max_soundings, now)
  skipped
}

// Expired soundings make way for new ones at once. They're removed, and not just left out of the
// count, so that the limits bound the memory that the store takes.
fn State.keep_to_limits(edit self, boat: Name, per_boat: Size, in_all: Size, now: Moment) {
  claim fails == (@soundings.count_under(boat) > per_boat or @soundings.size() > in_all)
  claim @keeps_fresh_soundings(old self, now) and identical(@levels, old @levels)

  own = @soundings.count_under(boat)
  if own > per_boat { _ = @remove_expired_of(boat, now, own - per_boat) }
  if @soundings.size() > in_all {
    _ = @remove_expired_soundings(now, @soundings.size() - in_all)
  }

  if @soundings.count_under(boat) > per_boat or @soundings.size() > in_all { fail Refusal.full }
}

spec fn is_listed(skipped: [Skipped], line: Int) -> Bool {
  any skip in skipped { skip.line == line }
}

spec fn is_usable(line: Sounding?, river: River, now: Moment) -> Bool {
  line is some(sounding)
    and sounding.taken - now <= 5m
    and now - soundings.period_start(sounding.taken) < 14 * 24h
    and river.gauge_for(sounding.cell) is not none
}

spec fn key_of(boat: Name, sounding: Sounding) -> SoundingKey {
  (boat, soundings.period_start(sounding.taken), sounding.cell)
}

// Whether the store has this sounding, or a shallower one of the same boat, cell and ten minutes.
pub spec fn State.holds(self, boat: Name, sounding: Sounding) -> Bool {
  @soundings.row(key_of(boat, sounding)) is some(depth) and depth <= sounding.depth
}

pub spec fn State.has_sounded(self, boat: Name, taken: Moment, cell: Cell) -> Bool {
  @soundings.row((boat, taken, cell)) is not none
}

spec fn State.comes_from(
  self,
  was: State,
  key: SoundingKey,
  boat: Name,
  upload: [Sounding?],
  river: River,
  now: Moment,
) -> Bool {
  @soundings.row(key) == was.soundings.row(key) or any line in upload {
    line is some(sounding)
      and is_usable(line, river, now)
      and key == key_of(boat, sounding)
      and @soundings.row(key) == sounding.depth
      and not was.holds(boat, sounding)
  }
}

fn check_sounding(sounding: Sounding, river: River, now: Moment) {
  if sounding.taken > now + max_clock_skew { fail Refusal.future }
  if soundings.is_expired(soundings.period_start(sounding.taken), now) { fail Refusal.expired }
  if river.gauge_for(sounding.cell) is none { fail Refusal.no_gauge }
}

fn State.keep_shallowest(edit self, key: SoundingKey, depth: Depth) {
  claim @soundings.row(key) == min(depth, (old @soundings).row(key) else depth)
  claim @soundings.differs_only_at(old @soundings, key)

  if @soundings.get(key) is some(stored) and stored <= depth { return }
  @soundings.put(key, depth)
}

// ## Levels

// A second report for the same time replaces the first, so that a gauge can correct a mistake.
pub fn State.record_level(edit self, gauge: Name, report: Report, now: Moment) {
  // A level that's accepted is stored under its gauge's name, and nothing else changes.
  claim if succeeds {
    @levels.row((gauge, report.taken)) == report.height
  } else {
    identical(self, old self)
  }

  claim @levels.differs_only_at(old @levels, (gauge, report.taken))
  claim identical(@soundings, old @soundings)

  // It's refused only for its time, for want of room, or because the gauge has said otherwise.
  claim if fails {
    report.taken - now > 5m
      or now - report.taken >= 30 * 24h
      or @levels.count_under(gauge) >= 50_000
      or any taken: Moment {
        @levels.row((gauge, taken)) is some(height)
          and not levels.is_plausible(report, Report { taken, height })
      }
  }

  if report.taken > now + max_clock_skew { fail Refusal.future }
  if now - report.taken >= level_lifetime { fail Refusal.expired }

  key = (gauge, report.taken)
  earlier = first_report(@levels.all().under(gauge).before(key).reversed())
  later = first_report(@levels.all().under(gauge).after(key))
  for neighbor in [earlier, later] {
    prove if neighbor is some(other) { @levels.row((gauge, other.taken)) == other.height }
    if neighbor is some(other) and not levels.is_plausible(report, other) { fail Refusal.jump }
  }

  is_new = not @levels.has(key)
  expired = @levels.all().under(gauge).through((gauge, now - level_lifetime)).count()
  if is_new and @levels.count_under(gauge) - expired >= max_levels_per_gauge { fail Refusal.full }
  @levels.put(key, report.height)
}

pub fn State.latest_report(self, gauge: Name) -> Report? {
  first_report(@levels.all().under(gauge).reversed())
}

fn State.history(self, gauge: Name) -> History? {
  claim @is_history_of(gauge, result)

  rows = @levels.all().under(gauge).to_list()
  prove every (key, height) in rows { key.0 == gauge and @levels.row(key) == height }
  prove every taken: Moment {
    if @levels.row((gauge, taken)) is some(height) { rows.has(((gauge, taken), height)) }
  }

  History.if_any(rows.map(((key, height)) => Report { taken: key.1, height }))
}

// Whether a history has just the gauge's stored reports, or is none if there aren't any.
spec fn State.is_history_of(self, gauge: Name, history: History?) -> Bool {
  match history {
    some(found) => (every report in found.reports {
      @levels.row((gauge, report.taken)) == report.height
    })
      and every taken: Moment {
        if @levels.row((gauge, taken)) is some(height) {
          found.reports.has(Report { taken, height })
        }
      }
    none => every taken: Moment { @levels.row((gauge, taken)) is none }
  }
}

fn first_report(take rows: store.Iter<(Name, Moment), Height>) -> Report? {
  (key, height) = try rows.limit(1).to_list().first()
  Report { taken: key.1, height }
}
