// Stores boats' uploads, within the limits on soundings.
part of state

// A boat that's under way all day and night at 20 km/h stores about 150,000 in two weeks.
const max_soundings_per_boat = 250_000
const max_soundings = 2_000_000

// A line of an upload that wasn't stored. The first line is 1.
pub data Skipped { line: Int, reason: Refusal }

// Stores an upload, in which none is a line that couldn't be read. One bad line, such as a glitch
// in a position, doesn't hold back the others. If this fails, the caller has to discard the state.
pub fn State.record_upload(
  edit self,
  boat: Name,
  upload: [Sounding?],
  river: River,
  now: Moment,
) -> List<Skipped> {
  // Each line that isn't listed as skipped is stored, at no more than its depth.
  claim if succeeds {
    every index, line in upload {
      is_listed(result, index + 1) or (line is some(sounding) and @holds(boat, sounding))
    }
  }

  // A line is skipped only for cause, and an upload is refused only for want of room.
  claim if succeeds {
    every skip in result {
      1 <= skip.line <= upload.size and not is_usable(upload[skip.line - 1], river, now)
    }
  }

  claim fails == (@soundings.count_under(boat) > 250_000 or @soundings.size() > 2_000_000)

  // Expired rows may go. Nothing else changes but this boat's rows, each to a line that's shallower
  // than what it held. So an upload that's stored already changes no evidence.
  claim every key: SoundingKey {
    @comes_from(old self, key, boat, upload, river, now)
      or (@soundings.row(key) is none and now - key.1 >= 14 * 24h)
  }

  claim identical(@levels, old @levels)

  var skipped = List<Skipped>()
  for index, line in upload {
    invariant every i in 0..index {
      is_listed(skipped, i + 1)
        or (upload[i] is some(sounding)
          and is_usable(sounding, river, now)
          and @holds(boat, sounding))
    }

    {
      sounding = line else fail Refusal.bad
      check_sounding(sounding, river, now)
      key: SoundingKey = (boat, soundings.period_start(sounding.taken), sounding.cell)
      @keep_shallowest(key, sounding.depth)
    } catch reason {
      skipped.push(Skipped { line: index + 1, reason })
    }
  }

  @keep_to_limits(boat, max_soundings_per_boat, max_soundings, now)
  skipped
}

// Expired soundings make way for new ones at once. They're removed, and not just left out of the
// count, so that the limits bound the memory that the store takes.
fn State.keep_to_limits(edit self, boat: Name, per_boat: Size, in_all: Size, now: Moment) {
  claim fails == (@soundings.count_under(boat) > per_boat or @soundings.size() > in_all)
  claim @keeps_fresh_soundings(old self, now) and identical(@levels, old @levels)

  own = @soundings.count_under(boat)
  if own > per_boat { _ = @remove_expired_soundings([boat], now, own - per_boat) }
  if @soundings.size() > in_all {
    _ = @remove_expired_soundings(@boats(), now, @soundings.size() - in_all)
  }

  if @soundings.count_under(boat) > per_boat or @soundings.size() > in_all { fail Refusal.full }
}

fn check_sounding(sounding: Sounding, river: River, now: Moment) {
  if sounding.taken > now + max_clock_skew { fail Refusal.future }
  if soundings.is_expired(soundings.period_start(sounding.taken), now) { fail Refusal.expired }
  if river.gauge_for(sounding.cell) is none { fail Refusal.no_gauge }
}

fn State.keep_shallowest(edit self, key: SoundingKey, depth: Depth) {
  claim @soundings.row(key) == min(depth, (old @soundings).row(key) else depth)
  claim @soundings.differs_only_at(old @soundings, key)

  if @soundings.get(key) is some(stored) and stored <= depth { return }
  @soundings.put(key, depth)
}

// ## Terms for the claims

spec fn is_listed(skipped: [Skipped], line: Int) -> Bool {
  any skip in skipped { skip.line == line }
}

spec fn is_usable(line: Sounding?, river: River, now: Moment) -> Bool {
  line is some(sounding)
    and sounding.taken - now <= 5m
    and now - soundings.period_start(sounding.taken) < 14 * 24h
    and river.gauge_for(sounding.cell) is not none
}

spec fn key_of(boat: Name, sounding: Sounding) -> SoundingKey {
  (boat, soundings.period_start(sounding.taken), sounding.cell)
}

// Whether the store has this sounding, or a shallower one of the same boat, cell and ten minutes.
pub spec fn State.holds(self, boat: Name, sounding: Sounding) -> Bool {
  @soundings.row(key_of(boat, sounding)) is some(depth) and depth <= sounding.depth
}

pub spec fn State.has_sounded(self, boat: Name, taken: Moment, cell: Cell) -> Bool {
  @soundings.row((boat, taken, cell)) is not none
}

spec fn State.comes_from(
  self,
  was: State,
  key: SoundingKey,
  boat: Name,
  upload: [Sounding?],
  river: River,
  now: Moment,
) -> Bool {
  @soundings.row(key) == was.soundings.row(key) or any line in upload {
    line is some(sounding)
      and is_usable(line, river, now)
      and key == key_of(boat, sounding)
      and @soundings.row(key) == sounding.depth
      and not was.holds(boat, sounding)
  }
}
