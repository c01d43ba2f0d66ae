// The terms and lemmas that the proofs of the tallies use.
part of crosscheck

spec fn is_one_more(tally: Tally, was: Tally, given: Verdict) -> Bool {
  tally.agreeing == was.agreeing + Int(given is :agreeing)
    and tally.deep == was.deep + Int(given is :deep)
    and tally.shallow == was.shallow + Int(given is :shallow)
}

spec fn is_poll_of(poll: Poll, votes: [MapEntry<Name, Vote>]) -> Bool {
  is_permutation(poll.likely, votes.map(vote => vote.value.shallowest.likely))
    and is_permutation(poll.least, votes.map(vote => vote.value.shallowest.least))
    and is_permutation(poll.latest, votes.map(vote => vote.value.latest.depth))
}

// Each count that a crossing takes from the poll is that of the votes themselves.
proof fn poll_counts_votes(poll: Poll, votes: [MapEntry<Name, Vote>], own: Vote) {
  require is_poll_of(poll, votes)
  claim poll.likely.count(depth => depth < own.shallowest.likely - 1)
    == votes.count(vote => vote.value.shallowest.likely < own.shallowest.likely - 1)
  claim poll.latest.count(depth => depth < own.latest.depth - 1)
    == votes.count(vote => vote.value.latest.depth < own.latest.depth - 1)
  claim poll.likely.count(depth => depth > own.shallowest.likely + 1)
    == votes.count(vote => vote.value.shallowest.likely > own.shallowest.likely + 1)
  claim poll.least.count(depth => depth > own.shallowest.most + 1)
    == votes.count(vote => vote.value.shallowest.least > own.shallowest.most + 1)

  counts_in_order(votes, poll.likely, it => it.shallowest.likely, own.shallowest.likely)
  counts_in_order(votes, poll.least, it => it.shallowest.least, own.shallowest.most)
  counts_in_order(votes, poll.latest, it => it.latest.depth, own.latest.depth)
}

// Sorting the votes' depths doesn't change how many are over a meter from a boat's own.
proof fn counts_in_order(
  votes: [MapEntry<Name, Vote>],
  sorted: [Meters],
  depth_of: fn(Vote) -> Meters,
  own: Meters,
) {
  require is_permutation(sorted, votes.map(vote => depth_of(vote.value)))
  claim sorted.count(depth => depth < own - 1)
    == votes.count(vote => depth_of(vote.value) < own - 1)
  claim sorted.count(depth => depth > own + 1)
    == votes.count(vote => depth_of(vote.value) > own + 1)
}

proof fn two_are_deeper(votes: [MapEntry<Name, Vote>], own: Meters) {
  claim if votes.count(vote => vote.value.shallowest.least > own + 1) >= 2 {
    any j in 0..votes.size {
      any i in 0..j {
        votes[i].value.shallowest.least > own + 1 and votes[j].value.shallowest.least > own + 1
      }
    }
  }
}

proof fn shallow_cell_is_contradicted(readings: [Reading], ignored: Set<Name>, boat: Name) {
  claim if verdict(votes_in(readings, ignored), boat) is :shallow {
    two_boats_found_more(readings, boat)
  }

  votes = votes_in(readings, ignored)
  if votes.get(boat) is some(own) { two_are_deeper(votes.entry_list(), own.shallowest.most) }
}

proof fn shallow_cells_are_contradicted(cells: [MapEntry<Cell, List<Reading>>], boat: Name) {
  claim every ignored: Set<Name> {
    cells_where(cells, ignored, boat, :shallow)
      <= cells.count(cell => two_boats_found_more(cell.value, boat))
  } by {
    prove every cell in cells {
      if verdict(votes_in(cell.value, ignored), boat) is :shallow {
        two_boats_found_more(cell.value, boat)
      }
    } by {
      shallow_cell_is_contradicted(cell.value, ignored, boat)
    }
  }
}

proof fn shallow_cells_are_outnumbered(
  cells: [MapEntry<Cell, List<Reading>>],
  ignored: Set<Name>,
  boat: Name,
) {
  claim cells_where(cells, ignored, boat, :shallow)
    <= cells.count(cell => is_outnumbered(votes_in(cell.value, ignored), boat))
}
