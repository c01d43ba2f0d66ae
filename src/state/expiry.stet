// Removes the rows that no answer can need any more. The sweep does that for both tables, and an
// upload that needs room does it for soundings.
part of state

// The report nearest to a sounding can be as much as two weeks older than it.
const level_lifetime = 30 * 24h

// Removes at most `limit` expired rows from the two tables, and returns how many that was.
pub fn State.sweep(edit self, now: Moment, limit: Size) -> Size {
  claim @keeps_fresh_soundings(old self, now)
  claim @keeps_fresh_levels(old self, now)

  removed = @remove_expired_soundings(@boats(), now, limit)
  removed + @remove_expired_levels(@gauges(), now, limit - removed)
}

// These two remove at most `limit` of those senders' rows, and return how many that was. They test
// each key, since a proof doesn't know how the store orders times.
fn State.remove_expired_soundings(edit self, boats: [Name], now: Moment, limit: Int) -> Size {
  claim @keeps_fresh_soundings(old self, now) and identical(@levels, old @levels)

  var removed: Size = 0
  for boat in boats {
    oldest = @soundings.all().under(boat).through((boat, now - soundings.lifetime))
    expired = oldest.limit(limit - removed).keys().filter(key => soundings.is_expired(key.1, now))
    for key in expired { @soundings.remove(key) }
    removed += expired.size
  }

  removed
}

fn State.remove_expired_levels(edit self, gauges: [Name], now: Moment, limit: Int) -> Size {
  claim @keeps_fresh_levels(old self, now) and identical(@soundings, old @soundings)

  var removed: Size = 0
  for gauge in gauges {
    oldest = @levels.all().under(gauge).before((gauge, now - level_lifetime))
    expired = oldest.limit(limit - removed).keys().filter(key => @can_forget(key, now))
    for key in expired { @levels.remove(key) }
    removed += expired.size
  }

  removed
}

// A sounding in a gap is corrected from the reports at both ends, so an expired report stays while
// the gap after it may hold an unexpired sounding.
fn State.can_forget(self, key: LevelKey, now: Moment) -> Bool {
  claim if result { now - key.1 >= 30 * 24h }

  if not is_level_expired(key.1, now) { return false }
  next = first_report(@levels.all().under(key.0).after(key)) else return true
  soundings.is_expired(next.taken, now)
}

fn is_level_expired(taken: Moment, now: Moment) -> Bool { now - taken >= level_lifetime }

// These name every sender that has rows, even one that no longer has a token.
fn State.boats(self) -> List<Name> { first_keys(@soundings, key => key.0).map(key => key.0) }

fn State.gauges(self) -> List<Name> { first_keys(@levels, key => key.0).map(key => key.0) }

// Returns each sender's first key, without visiting its other rows.
fn first_keys<K: store.SavedKey, V: Copy + Owned>(
  table: store.Table<K, V>,
  sender_of: fn(K) -> store.Prefix<K>,
) -> List<K> {
  var keys = List<K>()
  loop {
    rest = table.all().after(keys.last().map(key => sender_of(key)))
    keys.push(rest.limit(1).keys().first() else return keys)
  }
}

// ## Terms for the claims

spec fn State.keeps_fresh_soundings(self, was: State, now: Moment) -> Bool {
  every key: SoundingKey {
    @soundings.row(key) == was.soundings.row(key)
      or (@soundings.row(key) is none and now - key.1 >= 14 * 24h)
  }
}

spec fn State.keeps_fresh_levels(self, was: State, now: Moment) -> Bool {
  every key: LevelKey {
    @levels.row(key) == was.levels.row(key)
      or (@levels.row(key) is none and now - key.1 >= 30 * 24h)
  }
}
