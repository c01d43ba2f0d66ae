// A boat's measurement of the depth, and how long it counts as evidence.
import ./grid { Cell }
import ./units { Depth, Meters, Name }

pub const lifetime = 14 * 24h
const period = 10m

pub data Sounding { taken: Moment, cell: Cell, depth: Depth }

// A sounding that hasn't expired, with the depth that it would show if its gauge stood at zero.
// That's negative if the bed is higher. Boats are compared at this level, which needs no recent
// report. A full server has millions of them, so they share their boat's name.
pub data Reading { boat: Frozen<Name>, taken: Moment, cell: Cell, depth: Estimate }

// A corrected depth is only as sure as the river's level was when it was sounded. `likely` takes
// the river to have kept to the straight line between its gauge's reports.
pub data Estimate { least: Meters, likely: Meters, most: Meters }

pub fn is_expired(taken: Moment, now: Moment) -> Bool { now - taken >= lifetime }

// A sounding is dated from the start of its ten minutes. All that a boat measures in one cell in
// that time is then corrected and expires together, so only the shallowest has to be kept.
pub fn period_start(taken: Moment) -> Moment {
  claim result <= taken and taken - result < 10m
  claim if taken >= Moment.epoch() { result.micros() % 600_000_000 == 0 }

  taken.round_down(period)
}

// The latest time at which a sounding that's dated `start` can have been taken.
pub fn period_end(start: Moment) -> Moment { start + (period - 1us) }
