// Checks boats against each other in the cells that more than one of them has sounded.
import ./grid { Cell }
import ./soundings { Estimate, Reading }
import ./units { Meters, Name }

part voting, proofs/crosscheck

// The bed varies within a cell, so honest boats can differ by this much.
const tolerance: Meters = 1

// Fewer crossings than this say more about the bed than about the boat.
const min_crossings = 10

// A trusted boat's soundings open water to routes.
pub table Standing | is_trusted: Bool {
  unchecked        | true   // It has too few crossings to tell.
  confirmed        | true   // It agrees in most of its crossings.
  doubted          | false  // It reads too deep, or erratically.
  reads_shallow    | false  // It's outvoted as too shallow in three quarters of its crossings.
}

claim every given: Standing { given.is_trusted == (given is :unchecked | :confirmed) }

// How a boat compared with the others, as a count of cells.
pub data Tally { agreeing: Size = 0, deep: Size = 0, shallow: Size = 0 }
pub type Tallies = Map<Name, Tally>

pub fn Tally.standing(self) -> Standing {
  claim result == standing_for(@agreeing, @deep, @shallow)

  crossings = @agreeing + @deep + @shallow
  if crossings < min_crossings { return :unchecked }
  if 2 * @agreeing > crossings { return :confirmed }
  if 4 * @shallow >= 3 * crossings { :reads_shallow } else { :doubted }
}

pub fn standing(tallies: Tallies, boat: Name) -> Standing {
  spec tally = tallies.get(boat) else Tally {}
  claim result == standing_for(tally.agreeing, tally.deep, tally.shallow)

  tallies.get(boat)?.standing() else :unchecked
}

pub fn tally_boats(by_cell: Map<Cell, List<Reading>>) -> Tallies {
  // Every boat's tally is just what the rules in voting.stet give.
  claim are_fair(result, by_cell)

  // Whatever the rules for voting, a boat's shoals are never doubted on one boat's word, or for a
  // few cells.
  claim every boat: Name {
    if standing(result, boat) is :reads_shallow {
      by_cell.entry_list().count(cell => two_boats_found_more(cell.value, boat)) >= 8
    }
  } by {
    shallow_cells_are_contradicted(by_cell.entry_list(), boat)
  }

  first = tally_without(by_cell, Set())
  outvoted = Set.of(first.keys().filter(boat => standing(first, boat) is :reads_shallow))
  prove is_outvoted_set(outvoted, by_cell)
  if outvoted.is_empty() { return first }

  // A sounder that reads shallow makes every boat that crosses it alone look deep, so the others
  // are judged again without it.
  var tallies = tally_without(by_cell, outvoted)
  spec second = tallies
  for boat in outvoted {
    invariant every other: Name {
      tallies.get(other)
        == if outvoted.has(other) and not _rest.has(other) {
          first.get(other)
        } else {
          second.get(other)
        }
    }

    tallies[boat] = first[boat]
  }

  prove are_fair_without(tallies, by_cell, outvoted)
  tallies
}

fn tally_without(by_cell: Map<Cell, List<Reading>>, ignored: Set<Name>) -> Tallies {
  claim every boat: Name { is_tallied(result, boat, by_cell.entry_list(), ignored) }

  // Whatever the rules for voting, a tie outvotes nobody.
  claim every boat: Name {
    (result.get(boat) else Tally {}).shallow
      <= by_cell.entry_list().count(cell => is_outnumbered(votes_in(cell.value, ignored), boat))
  } by {
    shallow_cells_are_outnumbered(by_cell.entry_list(), ignored, boat)
  }

  var tallies = Tallies()
  spec var done = 0
  for _, readings in by_cell {
    invariant every boat: Name {
      is_tallied(tallies, boat, by_cell.entry_list()[..done], ignored)
    }

    spec done += 1
    if readings.size < 2 { continue }
    add_cell(edit tallies, shallowest_by_boat(readings, ignored))
  }

  tallies
}

fn shallowest_by_boat(readings: [Reading], ignored: Set<Name>) -> Map<Name, Estimate> {
  claim identical(SpecMap.of(result), votes_in(readings, ignored))

  var shallowest = Map<Name, Estimate>()
  for at, reading in readings {
    invariant identical(SpecMap.of(shallowest), votes_in(readings[..at], ignored))

    prove readings[..at + 1][..at] == readings[..at]
    spec before = SpecMap.of(shallowest)
    if ignored.has(reading.boat) { continue }
    edit depth = shallowest.get_or_insert(reading.boat, reading.depth)
    depth.least = min(depth.least, reading.depth.least)
    depth.likely = min(depth.likely, reading.depth.likely)
    depth.most = min(depth.most, reading.depth.most)
    prove identical(
      SpecMap.of(shallowest),
      before.with_entry(
        reading.boat,
        shallower_of(reading.depth, before.get(reading.boat) else reading.depth),
      ),
    )
  }

  shallowest
}

fn add_cell(edit tallies: Tallies, shallowest: Map<Name, Estimate>) {
  claim every boat: Name {
    is_one_more(
      tallies.get(boat) else Tally {},
      (old tallies).get(boat) else Tally {},
      verdict(SpecMap.of(shallowest), boat),
    )
  }

  if shallowest.size < 2 { return }
  votes = shallowest.entry_list()
  likely = votes.map(vote => vote.value.likely).sorted()
  least = votes.map(vote => vote.value.least).sorted()
  for boat, own in shallowest {
    invariant every other: Name {
      is_one_more(
        tallies.get(other) else Tally {},
        (old tallies).get(other) else Tally {},
        if _rest.has(other) { :not_counted } else { verdict(SpecMap.of(shallowest), other) },
      )
    }

    prove likely.count(depth => depth < own.likely - 1)
      == votes.count(vote => vote.value.likely < own.likely - 1)
    prove likely.count(depth => depth > own.likely + 1)
      == votes.count(vote => vote.value.likely > own.likely + 1)
    prove least.count(depth => depth > own.most + 1)
      == votes.count(vote => vote.value.least > own.most + 1)
    tallies.get_or_insert(boat, Tally {}).add_crossing(own, likely, least)
  }
}

// Each list is in order, and has a depth for each boat that sounded the cell, including this one.
fn Tally.add_crossing(edit self, own: Estimate, likely: [Meters], least: [Meters]) {
  proved require likely.size >= 2 and likely.is_sorted() and least.is_sorted()
  claim is_one_more(
    self,
    old self,
    verdict_among(
      likely.size - 1,
      likely.count(depth => depth < own.likely - 1),
      likely.count(depth => depth > own.likely + 1),
      least.count(depth => depth > own.most + 1),
    ),
  )

  others = likely.size - 1
  found_less = likely.partition_point(depth => depth < own.likely - tolerance)
  found_more = count_deeper(likely, own.likely + tolerance)
  prove found_less == likely.count(depth => depth < own.likely - 1)
  if 2 * found_less > others {
    @deep += 1
  } else if 2 * found_more <= others {
    @agreeing += 1
  } else if 2 * count_deeper(least, own.most + tolerance) > likely.size {
    // A tie is enough to doubt deep water. To doubt a shoal takes most of all the boats, and a
    // difference that the river's level can't explain.
    @shallow += 1
  }
}

fn count_deeper(depths: [Meters], limit: Meters) -> Size {
  proved require depths.is_sorted()
  claim result == depths.count(depth => depth > limit)

  at = depths.partition_point(depth => depth <= limit)
  depths.size - at
}
