// Checks boats against each other in the cells that more than one of them has sounded.
import ./grid { Cell }
import ./soundings { Reading }
import ./units { Meters, Name }

// The bed varies within a cell, so honest boats can differ by this much.
const tolerance: Meters = 1

// Fewer crossings than this say more about the bed than about the boat.
const min_crossings = 10

// A trusted boat's soundings open water to routes.
pub table Standing | is_trusted: Bool {
  unchecked        | true   // It has too few crossings to tell.
  confirmed        | true   // It agrees in most of its crossings.
  doubted          | false  // It reads too deep, or erratically.
  reads_shallow    | false  // It's outvoted as too shallow in three quarters of its crossings.
}

// How a boat compared with the others, as a count of cells.
pub data Tally { agreeing: Size = 0, deep: Size = 0, shallow: Size = 0 }
pub type Tallies = Map<Name, Tally>

pub fn Tally.standing(self) -> Standing {
  crossings = @agreeing + @deep + @shallow
  if crossings < min_crossings { return :unchecked }
  if 2 * @agreeing > crossings { return :confirmed }
  if 4 * @shallow >= 3 * crossings { :reads_shallow } else { :doubted }
}

pub fn standing(tallies: Tallies, boat: Name) -> Standing {
  tallies.get(boat)?.standing() else :unchecked
}

pub fn tally_boats(by_cell: Map<Cell, List<Reading>>) -> Tallies {
  first = tally_without(by_cell, Set())
  outvoted = Set.of(first.keys().filter(boat => standing(first, boat) is :reads_shallow))
  if outvoted.is_empty() { return first }

  // A sounder that reads shallow makes every boat that crosses it alone look deep, so the others
  // are judged again without it.
  var tallies = tally_without(by_cell, outvoted)
  for boat in outvoted { tallies[boat] = first[boat] }
  tallies
}

fn tally_without(by_cell: Map<Cell, List<Reading>>, ignored: Set<Name>) -> Tallies {
  var tallies = Tallies()
  for _, readings in by_cell {
    if readings.size < 2 { continue }
    var shallowest = Map<Name, Meters>()
    for reading in readings {
      if ignored.has(reading.boat) { continue }
      edit depth = shallowest.get_or_insert(reading.boat, reading.depth)
      depth = min(depth, reading.depth)
    }

    if shallowest.size < 2 { continue }
    depths = shallowest.values().sorted()
    for boat, depth in shallowest {
      tallies.get_or_insert(boat, Tally {}).add_crossing(depth, depths)
    }
  }

  tallies
}

// `depths` is in order, and has one for each boat that sounded the cell, including this one.
fn Tally.add_crossing(edit self, own: Meters, depths: [Meters]) {
  others = depths.size - 1
  found_less = depths.partition_point(depth => depth < own - tolerance)
  found_more = depths.size - depths.partition_point(depth => depth <= own + tolerance)
  if 2 * found_less > others {
    @deep += 1
  } else if 2 * found_more <= others {
    @agreeing += 1
  } else if found_more >= 2 {
    // One boat's word is enough to doubt deep water, but it takes two to doubt a shoal.
    @shallow += 1
  }
}
