// Checks boats against each other in the cells that more than one of them has sounded.
import ./grid { Cell }
import ./soundings { Estimate, Reading }
import ./units { Meters, Name }

part voting, proofs/crosscheck

// The bed varies within a cell, so honest boats can differ by this much.
const tolerance: Meters = 1

// Fewer crossings than this say more about the bed than about the boat.
const min_crossings = 10

// A trusted boat's soundings open water to routes.
pub table Standing | is_trusted: Bool {
  unchecked        | true   // It has too few crossings to tell.
  confirmed        | true   // It agrees in most of its crossings.
  doubted          | false  // It reads too deep, or erratically.
  reads_shallow    | false  // It's outvoted as too shallow in three quarters of its crossings.
}

claim every given: Standing { given.is_trusted == (given is :unchecked | :confirmed) }

// How a boat compared with the others, as a count of cells.
pub data Tally { agreeing: Size = 0, deep: Size = 0, shallow: Size = 0 }
pub type Tallies = Map<Name, Tally>

pub fn Tally.standing(self) -> Standing {
  claim result == standing_for(@agreeing, @deep, @shallow)

  crossings = @agreeing + @deep + @shallow
  if crossings < min_crossings { return :unchecked }
  if 2 * @agreeing > crossings { return :confirmed }
  if 4 * @shallow >= 3 * crossings { :reads_shallow } else { :doubted }
}

pub fn standing(tallies: Tallies, boat: Name) -> Standing {
  spec tally = tallies.get(boat) else Tally {}
  claim result == standing_for(tally.agreeing, tally.deep, tally.shallow)

  tallies.get(boat)?.standing() else :unchecked
}

pub fn tally_boats(by_cell: Map<Cell, List<Reading>>) -> Tallies {
  // Every boat's tally is just what the rules in voting.stet give.
  claim are_fair(result, by_cell)

  // Whatever the rules for voting, a boat's shoals are never doubted on one boat's word, or for a
  // few cells.
  claim every boat: Name {
    if standing(result, boat) is :reads_shallow {
      by_cell.entry_list().count(cell => two_boats_found_more(cell.value, boat)) >= 8
    }
  } by {
    shallow_cells_are_contradicted(by_cell.entry_list(), boat)
  }

  first = tally_without(by_cell, Set())
  outvoted = Set.of(first.keys().filter(boat => standing(first, boat) is :reads_shallow))
  prove is_outvoted_set(outvoted, by_cell)
  if outvoted.is_empty() { return first }

  // A sounder that reads shallow makes every boat that crosses it alone look deep, so the others
  // are judged again without it.
  var tallies = tally_without(by_cell, outvoted)
  spec second = tallies
  for boat in outvoted {
    invariant every other: Name {
      tallies.get(other)
        == if outvoted.has(other) and not _rest.has(other) {
          first.get(other)
        } else {
          second.get(other)
        }
    }

    tallies[boat] = first[boat]
  }

  prove are_fair_without(tallies, by_cell, outvoted)
  tallies
}

fn tally_without(by_cell: Map<Cell, List<Reading>>, ignored: Set<Name>) -> Tallies {
  claim every boat: Name { is_tallied(result, boat, by_cell.entry_list(), ignored) }

  // Whatever the rules for voting, a tie outvotes nobody.
  claim every boat: Name {
    (result.get(boat) else Tally {}).shallow
      <= by_cell.entry_list().count(cell => is_outnumbered(votes_in(cell.value, ignored), boat))
  } by {
    shallow_cells_are_outnumbered(by_cell.entry_list(), ignored, boat)
  }

  var tallies = Tallies()
  spec var done = 0
  for _, readings in by_cell {
    invariant every boat: Name {
      is_tallied(tallies, boat, by_cell.entry_list()[..done], ignored)
    }

    spec done += 1
    if readings.size < 2 { continue }
    add_cell(edit tallies, votes_by_boat(readings, ignored))
  }

  tallies
}

// What one boat found in a cell.
data Vote { shallowest: Estimate, latest: Pass }

// When a boat sounded a cell, and the likely depth that it found.
data Pass { taken: Moment, depth: Meters }

fn Pass.new(reading: Reading) -> Pass { Pass { taken: reading.taken, depth: reading.depth.likely } }

fn votes_by_boat(readings: [Reading], ignored: Set<Name>) -> Map<Name, Vote> {
  claim identical(SpecMap.of(result), votes_in(readings, ignored))

  var votes = Map<Name, Vote>()
  for at, reading in readings {
    invariant identical(SpecMap.of(votes), votes_in(readings[..at], ignored))

    prove readings[..at + 1][..at] == readings[..at]
    spec before = SpecMap.of(votes)
    if ignored.has(reading.boat) { continue }
    first = Vote { shallowest: reading.depth, latest: Pass(reading) }
    votes.get_or_insert(reading.boat, first).add(reading)
    prove identical(
      SpecMap.of(votes),
      before.with_entry(reading.boat, vote_after(before.get(reading.boat), reading)),
    )
  }

  votes
}

fn Vote.add(edit self, reading: Reading) {
  claim self == vote_after(old self, reading)

  @shallowest.least = min(@shallowest.least, reading.depth.least)
  @shallowest.likely = min(@shallowest.likely, reading.depth.likely)
  @shallowest.most = min(@shallowest.most, reading.depth.most)
  pass = Pass(reading)
  if pass.taken > @latest.taken or (pass.taken == @latest.taken and pass.depth < @latest.depth) {
    @latest = pass
  }
}

fn add_cell(edit tallies: Tallies, by_boat: Map<Name, Vote>) {
  claim every boat: Name {
    is_one_more(
      tallies.get(boat) else Tally {},
      (old tallies).get(boat) else Tally {},
      verdict(SpecMap.of(by_boat), boat),
    )
  }

  if by_boat.size < 2 { return }
  votes = by_boat.entry_list()
  poll = Poll(votes)
  for boat, own in by_boat {
    invariant every other: Name {
      is_one_more(
        tallies.get(other) else Tally {},
        (old tallies).get(other) else Tally {},
        if _rest.has(other) { :not_counted } else { verdict(SpecMap.of(by_boat), other) },
      )
    }

    proof poll_counts_votes(poll, votes, own)
    tallies.get_or_insert(boat, Tally {}).add_crossing(own, poll)
  }
}

// The votes of all the boats in one cell. Each list has a depth for each boat, and is in order so
// that a crowded cell is quick to count.
type Poll {
  likely: List<Meters>,  // the likely depth of its shallowest sounding
  least: List<Meters>,   // the least that it may have found
  latest: List<Meters>,  // the likely depth on its latest pass
}
  claim @likely.is_sorted() and @least.is_sorted() and @latest.is_sorted()

fn Poll.new(votes: [MapEntry<Name, Vote>]) -> Poll {
  claim is_poll_of(result, votes)

  Poll {
    likely: votes.map(vote => vote.value.shallowest.likely).sorted(),
    least: votes.map(vote => vote.value.shallowest.least).sorted(),
    latest: votes.map(vote => vote.value.latest.depth).sorted(),
  }
}

fn Poll.voters(self) -> Size { @likely.size }

// These two differ in a tie. Two of four voters are most of the others, but not most of all.
fn Poll.is_most_of_others(self, count: Size) -> Bool { 2 * count > @voters() - 1 }

fn Poll.is_most_of_all(self, count: Size) -> Bool { 2 * count > @voters() }

// `own` is one of the poll's votes.
fn Tally.add_crossing(edit self, own: Vote, poll: Poll) {
  proved require poll.voters() >= 2
  claim is_one_more(
    self,
    old self,
    verdict_among(
      poll.likely.size - 1,
      poll.likely.count(depth => depth < own.shallowest.likely - 1),
      poll.latest.count(depth => depth < own.latest.depth - 1),
      poll.likely.count(depth => depth > own.shallowest.likely + 1),
      poll.least.count(depth => depth > own.shallowest.most + 1),
    ),
  )

  found_less = count_shallower(poll.likely, own.shallowest.likely - tolerance)
  last_found_less = count_shallower(poll.latest, own.latest.depth - tolerance)
  found_more = count_deeper(poll.likely, own.shallowest.likely + tolerance)
  if poll.is_most_of_others(found_less) or poll.is_most_of_others(last_found_less) {
    @deep += 1
  } else if not poll.is_most_of_others(found_more) {
    @agreeing += 1
  } else {
    // A tie is enough to doubt deep water. To doubt a shoal takes most of all the boats, and a
    // difference that the river's level can't explain.
    surely_more = count_deeper(poll.least, own.shallowest.most + tolerance)
    if poll.is_most_of_all(surely_more) { @shallow += 1 }
  }
}

fn count_shallower(depths: [Meters], limit: Meters) -> Size {
  proved require depths.is_sorted()
  claim result == depths.count(depth => depth < limit)

  depths.partition_point(depth => depth < limit)
}

fn count_deeper(depths: [Meters], limit: Meters) -> Size {
  proved require depths.is_sorted()
  claim result == depths.count(depth => depth > limit)

  at = depths.partition_point(depth => depth <= limit)
  depths.size - at
}
