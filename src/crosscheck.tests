// Each stretch is a number of cells, and the depth that each boat found in all of them.
fn tallies_of(stretches: [(Int, List<(Name, Meters)>)]) -> Tallies {
  var by_cell = Map<Cell, List<Reading>>()
  for (cell_count, passes) in stretches {
    for _ in 0..cell_count {
      cell = Cell { row: 0, column: 2 * by_cell.size + 1 }
      by_cell[cell] =
        passes.map(((boat, depth)) => Reading { boat, taken: Moment.epoch(), cell, depth })
    }
  }

  tally_boats(by_cell)
}

fn standings(stretches: [(Int, List<(Name, Meters)>)]) -> List<Standing> {
  tallies = tallies_of(stretches)
  [standing(tallies, "a"), standing(tallies, "b"), standing(tallies, "c")]
}

test "boats within a meter of each other are confirmed by the tenth crossing" {
  expect standings([(9, [("a", 5), ("b", 6)])]) == [:unchecked, :unchecked, :unchecked]
  expect standings([(10, [("a", 5), ("b", 6)])]) == [:confirmed, :confirmed, :unchecked]
}

test "when two boats differ, it's the deeper one that's doubted" {
  expect standings([(10, [("a", 5), ("b", 6.01)])]) == [:unchecked, :doubted, :unchecked]
}

test "two boats outvote a third" {
  expect standings([(10, [("a", 5), ("b", 5), ("c", 8)])]) == [:confirmed, :confirmed, :doubted]
  expect standings([(10, [("a", 5), ("b", 5), ("c", 2)])])
    == [:confirmed, :confirmed, :reads_shallow]
}

test "a boat gets one vote in a cell, with its shallowest reading" {
  expect tallies_of([(10, [("a", 5), ("a", 5)])]).is_empty()
  expect standings([(10, [("a", 2), ("b", 8), ("b", 8)])]) == [:unchecked, :doubted, :unchecked]
  expect standings([(10, [("a", 9), ("a", 5), ("b", 5)])]) == [:confirmed, :confirmed, :unchecked]
}

test "a boat that finds a new bar isn't outvoted if it agrees elsewhere" {
  (bar_cells, expected) =
    each((9, Standing.confirmed), (10, :doubted), (29, :doubted), (30, :reads_shallow))
  stretches: List<(Int, List<(Name, Meters)>)> = [
    (10, [("a", 8), ("b", 8), ("c", 8)]),
    (bar_cells, [("a", 8), ("b", 8), ("c", 2)]),
  ]
  expect standings(stretches) == [:confirmed, :confirmed, expected]
}

test "a boat isn't doubted for differing from one that has been outvoted" {
  expect standings([(10, [("a", 5), ("b", 5), ("c", 0)]), (100, [("a", 5), ("c", 0)])])
    == [:confirmed, :confirmed, :reads_shallow]
}
