// Removes the rows that no answer can need any more.
part of state

// The report nearest to a sounding can be as much as two weeks older than it.
const level_lifetime = 30 * 24h

// Removes at most `limit` expired rows, and returns how many that was.
pub fn State.remove_expired(edit self, now: Moment, limit: Size) -> Size {
  claim @keeps_fresh_soundings(old self, now)
  claim @keeps_fresh_levels(old self, now)

  var removed = @remove_expired_soundings(now, limit)
  for gauge in senders(previous => @levels.all().after(previous).limit(1).keys().first()?.0) {
    expired = @expired_levels(gauge, now, limit - removed)
    for key in expired { @levels.remove(key) }
    removed += expired.size
  }

  removed
}

fn State.remove_expired_soundings(edit self, now: Moment, limit: Size) -> Size {
  claim @keeps_fresh_soundings(old self, now) and identical(@levels, old @levels)

  var removed: Size = 0
  for boat in senders(previous => @soundings.all().after(previous).limit(1).keys().first()?.0) {
    removed += @remove_expired_of(boat, now, limit - removed)
  }

  removed
}

fn State.remove_expired_of(edit self, boat: Name, now: Moment, limit: Int) -> Size {
  claim @keeps_fresh_soundings(old self, now) and identical(@levels, old @levels)

  expired = @expired_soundings(boat, now, limit)
  for key in expired { @soundings.remove(key) }
  expired.size
}

// These two test each key, since a proof doesn't know how the store orders times.
fn State.expired_soundings(self, boat: Name, now: Moment, limit: Int) -> List<SoundingKey> {
  claim every key in result { now - key.1 >= 14 * 24h }

  oldest =
    @soundings.all().under(boat).through((boat, now - soundings.lifetime)).limit(limit).keys()
  oldest.filter(key => soundings.is_expired(key.1, now))
}

fn State.expired_levels(self, gauge: Name, now: Moment, limit: Int) -> List<(Name, Moment)> {
  claim every key in result { now - key.1 >= 30 * 24h }

  oldest = @levels.all().under(gauge).before((gauge, now - level_lifetime)).limit(limit).keys()
  oldest.filter(key => now - key.1 >= level_lifetime and not @begins_gap_in_use(key, now))
}

// A sounding in a gap is corrected from the reports at both ends, however old the earlier one is.
fn State.begins_gap_in_use(self, key: (Name, Moment), now: Moment) -> Bool {
  first_report(@levels.all().under(key.0).after(key)) is some(next)
    and not soundings.is_expired(next.taken, now)
}

// Lists the names in a table, including any that no longer have a token, without visiting each row.
fn senders(first_after: fn(Name?) -> Name?) -> List<Name> {
  var names = List<Name>()
  while first_after(names.last()) is some(name) { names.push(name) }
  names
}

// ## Terms for the claims

spec fn State.keeps_fresh_soundings(self, was: State, now: Moment) -> Bool {
  every key: SoundingKey {
    @soundings.row(key) == was.soundings.row(key)
      or (@soundings.row(key) is none and now - key.1 >= 14 * 24h)
  }
}

spec fn State.keeps_fresh_levels(self, was: State, now: Moment) -> Bool {
  every key: (Name, Moment) {
    @levels.row(key) == was.levels.row(key)
      or (@levels.row(key) is none and now - key.1 >= 30 * 24h)
  }
}
