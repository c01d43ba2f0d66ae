// The rules for judging boats, as README.md and NOTES.md give them. Only claims use these, and they
// share no code or constant with what they check.
part of crosscheck

// Each boat has one vote in a cell, which has its shallowest reading there and its latest.
spec fn votes_in(readings: [Reading], ignored: Set<Name>) -> SpecMap<Name, Vote> {
  claim result.size() <= readings.size
  claim every reading in readings {
    ignored.has(reading.boat)
      or (result.get(reading.boat) is some(vote)
        and vote.shallowest.least <= reading.depth.least
        and vote.latest.taken >= reading.taken)
  }

  claim every boat: Name {
    if result.get(boat) is some(vote) {
      not ignored.has(boat)
        and (any reading in readings {
          reading.boat == boat and reading.depth.most == vote.shallowest.most
        })
        and any reading in readings {
          reading.boat == boat
            and reading.taken == vote.latest.taken
            and reading.depth.likely == vote.latest.depth
        }
    }
  }

  last = readings.last() else return SpecMap<Name, Vote>()
  votes = votes_in(readings[..readings.size - 1], ignored)
  if ignored.has(last.boat) { return votes }
  votes.with_entry(last.boat, vote_after(votes.get(last.boat), last))
}

// Of two readings from the same ten minutes, the shallower counts as the latest.
spec fn vote_after(so_far: Vote?, reading: Reading) -> Vote {
  pass = Pass { taken: reading.taken, depth: reading.depth.likely }
  vote = so_far else return Vote { shallowest: reading.depth, latest: pass }
  shallowest = shallower_of(reading.depth, vote.shallowest)
  if pass.taken < vote.latest.taken { return Vote { ..vote, shallowest } }
  if pass.taken > vote.latest.taken { return Vote { shallowest, latest: pass } }
  Vote { shallowest, latest: Pass { ..pass, depth: min(pass.depth, vote.latest.depth) } }
}

spec fn shallower_of(a: Estimate, b: Estimate) -> Estimate {
  Estimate {
    least: min(a.least, b.least),
    likely: min(a.likely, b.likely),
    most: min(a.most, b.most),
  }
}

type Verdict = agreeing | deep | shallow | not_counted

spec fn verdict(votes: SpecMap<Name, Vote>, boat: Name) -> Verdict {
  own = votes.get(boat) else return :not_counted
  verdict_among(
    votes.size() - 1,
    votes.entry_list().count(vote => vote.value.shallowest.likely < own.shallowest.likely - 1),
    votes.entry_list().count(vote => vote.value.latest.depth < own.latest.depth - 1),
    votes.entry_list().count(vote => vote.value.shallowest.likely > own.shallowest.likely + 1),
    votes.entry_list().count(vote => vote.value.shallowest.least > own.shallowest.most + 1),
  )
}

// Of the other boats in a cell, this many found over a meter less, this many did so on their latest
// pass than this boat on its own, this many found over a meter more, and this many over a meter
// more wherever the river stood within its margins.
spec fn verdict_among(
  others: Int,
  found_less: Int,
  last_found_less: Int,
  found_more: Int,
  surely_more: Int,
) -> Verdict {
  if others == 0 { return :not_counted }
  if found_less > others - found_less { return :deep }
  if last_found_less > others - last_found_less { return :deep }
  if found_more > others - found_more {
    return if surely_more > others - surely_more + 1 { :shallow } else { :not_counted }
  }

  :agreeing
}

spec fn standing_for(agreeing: Int, deep: Int, shallow: Int) -> Standing {
  if agreeing + deep + shallow < 10 { return :unchecked }
  if agreeing > deep + shallow { return :confirmed }
  if shallow >= 3 * (agreeing + deep) { :reads_shallow } else { :doubted }
}

spec fn cells_where(
  cells: [MapEntry<Cell, List<Reading>>],
  ignored: Set<Name>,
  boat: Name,
  wanted: Verdict,
) -> Int {
  cells.count(cell => verdict(votes_in(cell.value, ignored), boat) == wanted)
}

spec fn is_tallied(
  tallies: Tallies,
  boat: Name,
  cells: [MapEntry<Cell, List<Reading>>],
  ignored: Set<Name>,
) -> Bool {
  tally = tallies.get(boat) else Tally {}
  tally.agreeing == cells_where(cells, ignored, boat, :agreeing)
    and tally.deep == cells_where(cells, ignored, boat, :deep)
    and tally.shallow == cells_where(cells, ignored, boat, :shallow)
}

spec fn is_outvoted_set(outvoted: Set<Name>, by_cell: Map<Cell, List<Reading>>) -> Bool {
  cells = by_cell.entry_list()
  every boat: Name {
    outvoted.has(boat)
      == (standing_for(
        cells_where(cells, Set(), boat, :agreeing),
        cells_where(cells, Set(), boat, :deep),
        cells_where(cells, Set(), boat, :shallow),
      ) is :reads_shallow)
  }
}

// A boat that reads shallow when all boats vote keeps that tally. The others are judged without it.
spec fn are_fair_without(
  tallies: Tallies,
  by_cell: Map<Cell, List<Reading>>,
  outvoted: Set<Name>,
) -> Bool {
  is_outvoted_set(outvoted, by_cell) and every boat: Name {
    if outvoted.has(boat) {
      is_tallied(tallies, boat, by_cell.entry_list(), Set())
    } else {
      is_tallied(tallies, boat, by_cell.entry_list(), outvoted)
    }
  }
}

pub spec fn are_fair(tallies: Tallies, by_cell: Map<Cell, List<Reading>>) -> Bool {
  any outvoted: Set<Name> { are_fair_without(tallies, by_cell, outvoted) }
}

// Whether the boats that surely found over a meter more than this one outnumber all the rest.
spec fn is_outnumbered(votes: SpecMap<Name, Vote>, boat: Name) -> Bool {
  own = votes.get(boat) else return false
  deeper = votes.entry_list().count(vote => vote.value.shallowest.least > own.shallowest.most + 1)
  deeper > votes.size() - deeper
}

// Whether all that two other boats measured here is over a meter deeper than a reading of this
// boat, wherever the river stood within its margins.
spec fn two_boats_found_more(readings: [Reading], boat: Name) -> Bool {
  any a in readings {
    any b in readings {
      a.boat != b.boat
        and is_deeper_than(readings, a.boat, boat)
        and is_deeper_than(readings, b.boat, boat)
    }
  }
}

spec fn is_deeper_than(readings: [Reading], other: Name, boat: Name) -> Bool {
  any own in readings {
    own.boat == boat and every reading in readings {
      reading.boat != other or reading.depth.least > own.depth.most + 1
    }
  }
}
