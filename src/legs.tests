import ./charts { bend, beside, cell_at, chart_of, water }

fn ends(usable: Chart, way: [Cell]) -> List<Cell> { along(usable, way).map(leg => leg.line.to) }

test "a way of one cell has no legs" {
  way = [cell_at(0, 0)]
  expect along(chart_of(way), way).is_empty()
}

test "a leg replaces 100 steps at most" {
  way = List.filled_by(202, i => cell_at(0, 2 * i))
  expect ends(chart_of(way), way[..101]) == [way[100]]
  expect ends(chart_of(way), way) == [way[100], way[200], way[201]]
}

test "a leg doesn't run along the edge of a cell that isn't usable" {
  expect ends(chart_of(bend), bend) == bend[1..]
}

test "a leg goes to the farthest cell that's allowed, even past one that isn't" {
  way = bend + [cell_at(3, 1)]
  expect ends(chart_of(way), way) == [way[3]]
}

test "a leg may touch water that's as shallow as any cell that it replaces, but no shallower" {
  var usable = chart_of(bend)
  usable[beside] = water(4)
  expect ends(usable, bend) == bend[1..]

  usable[bend[each(0..3)]] = water(4)
  expect ends(usable, bend) == [bend[2]]
}

test "a shoal that's farther along the way doesn't excuse a leg" {
  way = bend + [cell_at(2, -2), cell_at(2, -4)]
  var usable = chart_of(way)
  usable[beside] = water(4)
  usable[way[4]] = water(1)
  expect ends(usable, way)[0] == bend[1]
}

test "a leg's shallowest and stalest cells are those that it touches, on the way or off it" {
  way = [cell_at(0, 0), cell_at(1, 1), cell_at(0, 2), cell_at(0, 4)]
  var usable = chart_of(way)
  usable[way[1]] = water(1, 90h)
  usable[way[2]] = water(3)
  usable[way[3]] = water(5, 2h)
  line = Line { from: way[0], to: way[3] }
  expect along(usable, way) == [Leg { line, shallowest: way[2], stalest: way[3] }]

  usable = chart_of(bend)
  usable[beside] = water(5, 30h)
  expect along(usable, bend).map(leg => leg.stalest) == [beside]
}
