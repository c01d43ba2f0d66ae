fn reading(boat: Name, cell: Cell, likely: Meters, margin: Meters = 0) -> Reading {
  depth = Estimate { least: likely - margin, likely, most: likely + margin }
  Reading { boat: Frozen.of(boat), taken: Moment.epoch(), cell, depth }
}

// Each stretch is a number of cells, and the depth that each boat found in all of them.
fn tallies_of(stretches: [(Int, List<(Name, Meters)>)]) -> Tallies {
  var by_cell = Map<Cell, List<Reading>>()
  for (cell_count, passes) in stretches {
    for _ in 0..cell_count {
      cell = Cell { row: 0, column: 2 * by_cell.size + 1 }
      by_cell[cell] = passes.map(((boat, depth)) => reading(boat, cell, depth))
    }
  }

  tally_boats(by_cell)
}

fn standings(stretches: [(Int, List<(Name, Meters)>)]) -> List<Standing> {
  tallies = tallies_of(stretches)
  [standing(tallies, "a"), standing(tallies, "b"), standing(tallies, "c")]
}

test "boats within a meter of each other are confirmed by the tenth crossing" {
  expect standings([(9, [("a", 5), ("b", 6)])]) == [:unchecked, :unchecked, :unchecked]
  expect standings([(10, [("a", 5), ("b", 6)])]) == [:confirmed, :confirmed, :unchecked]
}

test "when two boats differ, it's the deeper one that's doubted" {
  expect standings([(10, [("a", 5), ("b", 6.01)])]) == [:unchecked, :doubted, :unchecked]
}

test "two boats outvote a third" {
  expect standings([(10, [("a", 5), ("b", 5), ("c", 8)])]) == [:confirmed, :confirmed, :doubted]
  expect standings([(10, [("a", 5), ("b", 5), ("c", 2)])])
    == [:confirmed, :confirmed, :reads_shallow]
}

test "a boat gets one vote in a cell, with its shallowest reading" {
  expect tallies_of([(10, [("a", 5), ("a", 5)])]).is_empty()
  expect standings([(10, [("a", 2), ("b", 8), ("b", 8)])]) == [:unchecked, :doubted, :unchecked]
  expect standings([(10, [("a", 9), ("a", 5), ("b", 5)])]) == [:confirmed, :confirmed, :unchecked]
}

// Tallies "a" in one cell. Each pass has its boat, its day and what it found.
fn tally_of_passes(passes: [(Name, Int, Meters)]) -> Tally? {
  cell = Cell { row: 0, column: 1 }
  readings = passes.map(((boat, day, depth)) => {
    Reading { ..reading(boat, cell, depth), taken: Moment.epoch() + 24h * day }
  })

  tally_boats(Map.of_pairs([(cell, readings)])).get("a")
}

test "a crossing is deep, just once, if a boat's latest pass is deeper than most others' latest" {
  (agreeing, deep) = (Tally { agreeing: 1 }, Tally { deep: 1 })
  expect tally_of_passes([("a", 2, 6.01), ("a", 1, 5), ("b", 1, 5)]) == deep
  expect tally_of_passes([("a", 2, 6), ("a", 1, 5), ("b", 1, 5)]) == agreeing
  expect tally_of_passes([("a", 1, 9), ("a", 2, 5), ("b", 1, 5)]) == agreeing
  expect tally_of_passes([("a", 1, 5), ("a", 2, 9), ("b", 1, 5), ("c", 1, 5), ("c", 2, 9)])
    == agreeing

  // Its shallowest pass is deep too, and then shallow.
  for first in [Meters(8), Meters(2)] {
    expect tally_of_passes([("a", 1, first), ("a", 2, 9), ("b", 1, 5), ("c", 1, 5)]) == deep
  }
}

test "a boat that finds a new bar isn't outvoted if it agrees elsewhere" {
  (bar_cells, expected) =
    each((9, Standing.confirmed), (10, :doubted), (29, :doubted), (30, :reads_shallow))
  stretches: List<(Int, List<(Name, Meters)>)> = [
    (10, [("a", 8), ("b", 8), ("c", 8)]),
    (bar_cells, [("a", 8), ("b", 8), ("c", 2)]),
  ]
  expect standings(stretches) == [:confirmed, :confirmed, expected]
}

test "a boat isn't doubted for differing from one that has been outvoted" {
  expect standings([(10, [("a", 5), ("b", 5), ("c", 0)]), (100, [("a", 5), ("c", 0)])])
    == [:confirmed, :confirmed, :reads_shallow]
}

// Tallies a boat that found 5 m, in one cell where this many others found less, the same and more.
fn tally_among(less: Int, same: Int, more: Int) -> Tally? {
  depths =
    List<Meters>.filled(less, 3.99) + List.filled(same, Meters(5)) + List.filled(more, Meters(6.01))
  var passes: List<(Name, Meters)> = [("a", 5)]
  for i, depth in depths { passes.push(("other-{i}", depth)) }
  tallies_of([(1, passes)]).get("a")
}

test "in a crowded cell, it takes most of the others to count one deep, and most of all for shallow" {
  (agreeing, deep, shallow) = (Tally { agreeing: 1 }, Tally { deep: 1 }, Tally { shallow: 1 })
  expect tally_among(less: 0, same: 2, more: 2) == agreeing
  expect tally_among(less: 0, same: 9, more: 2) == agreeing
  expect tally_among(less: 0, same: 4, more: 4) == agreeing
  expect tally_among(less: 0, same: 4, more: 5) == Tally {}
  expect tally_among(less: 0, same: 4, more: 6) == shallow
  expect tally_among(less: 4, same: 4, more: 0) == agreeing
  expect tally_among(less: 5, same: 4, more: 0) == deep
  expect tally_among(less: 3, same: 0, more: 3) == agreeing
  expect tally_among(less: 1, same: 1, more: 3) == Tally {}
  expect tally_among(less: 1, same: 1, more: 4) == shallow
}

// Tallies a boat that found 5 m, in one cell where two others found `found`.
fn tally_with_margins(own_margin: Meters, found: Meters, their_margin: Meters) -> Tally? {
  cell = Cell { row: 0, column: 1 }
  readings: List<Reading> = [
    reading("a", cell, 5, own_margin),
    reading("b", cell, found, their_margin),
    reading("c", cell, found, their_margin),
  ]
  tally_boats(Map.of_pairs([(cell, readings)])).get("a")
}

test "a boat is shallow only beyond the margins, and deep or agreeing whatever they are" {
  expect tally_with_margins(0.5, 6.81, 0.3) == Tally { shallow: 1 }
  expect tally_with_margins(0.5, 6.8, 0.3) == Tally {}
  expect tally_with_margins(0.5, 6.01, 0.3) == Tally {}
  expect tally_with_margins(0.5, 6, 0.3) == Tally { agreeing: 1 }
  expect tally_with_margins(0.5, 4, 0.3) == Tally { agreeing: 1 }
  expect tally_with_margins(0.5, 3.99, 0.3) == Tally { deep: 1 }
}
