import random
import ./charts { water }

// A digit is a cell of that depth, and a dot is unmeasured. Its place in the text is its column.
fn chart_of(picture: Str) -> Chart {
  var chart = Chart()
  for row, line in picture.lines() {
    for column, byte in line.bytes {
      chart[Cell { row, column }] = water(Meters(byte.to_digit(10) else continue))
    }
  }

  chart
}

// Finds the route between the ends of the first row, and returns the picture with its cells as
// stars.
fn sail(picture: Str) -> (Meters, Text) {
  lines = picture.lines()
  route =
    find(chart_of(picture), Cell { row: 0, column: 0 }, Cell { row: 0, column: lines[0].size - 1 })
  var drawn = lines.map(line => copy line.bytes)
  for cell in route.cells { drawn[cell.row][cell.column] = '*' }
  (route.depth, drawn.map(line => line.utf8_lossy()).join("\n"))
}

test "a route goes the long way round for more water" {
  expect sail("9 9 3 9 9\n 9 . . 9\n. 9 4 9") == (4, "* 9 3 9 *\n * . . *\n. * * *")
}

test "a route keeps to the channel even when a landing is its shallowest spot" {
  expect sail("2 9 2 2 9 9\n . 9 9 9 .") == (2, "* * 2 2 * *\n . * * * .")
}

test "a route doesn't wander for a little more water" {
  expect sail("2 8 8 8 9\n 9 . . 9\n. 9 9 9") == (2, "* * * * *\n 9 . . 9\n. 9 9 9")
}

// A cell of 9 m costs 1.31, one of 4 m costs 2.56, and one of 3 m costs 3.78.
test "a route takes one more cell to go round 3 m of water, but not round 4 m" {
  expect sail("1 3 9\n 9 9") == (1, "* 3 *\n * *")
  expect sail("1 4 9\n 9 9") == (1, "* * *\n 9 9")
}

test cost_of {
  0.01 => 250_001_000
  1    => 26_000
  2.5  => 5_000
  5    => 2_000
  15   => 1_111
  200  => 1_000
}

test "there's no route across unmeasured water, or over a bar that has dried out" {
  for picture in ["9 . 9", ". 9 9", "9 9 .", "."] { expect sail(picture) fails :unmeasured }
  expect sail("9 0 9") fails :dry
}

test "the route from a cell to itself is that cell" { expect sail("7") == (7, "*") }

// The plain version lowers a boat's draft until it can get through.
fn deepest_draft(chart: Chart, from: Cell, to: Cell) -> Int? {
  for draft in reverse 0..=6 {
    deep_enough = chart.keys().filter(cell => chart[cell].depth >= Meters(draft))
    var reached = deep_enough.filter(cell => cell == from)
    for _ in deep_enough {
      reached = deep_enough.filter(a => {
        reached.any(b => (a.row - b.row).abs() <= 1 and (a.column - b.column).abs() <= 2)
      })
    }

    if reached.has(to) { return draft }
  }

  none
}

type Square = Int where -1 <= it <= 6  // -1 is unmeasured.
type Index = Int where 0 <= it < 25

fn cell_at(index: Index) -> Cell {
  Cell { row: index / 5, column: 2 * (index % 5) + index / 5 % 2 }
}

test "a route is found exactly when the plain version finds one, and is as deep" (
  squares: [Square; 25],
  start: Index,
  end: Index,
) {
  var chart = Chart()
  for index, depth in squares {
    if depth >= 0 { chart[cell_at(index)] = water(Meters(depth)) }
  }

  (from, to) = (cell_at(start), cell_at(end))
  match deepest_draft(chart, from, to) {
    none => expect find(chart, from, to) fails :unmeasured
    some(0) => expect find(chart, from, to) fails :dry
    some(draft) => expect find(chart, from, to).depth == Meters(draft)
  }
}

// In thousandths, from NOTES.md's 1 + (5 m / d)².
fn plain_cost(meters: Int) -> Int { 1_000 + 25_000 / (meters * meters) }

// The plain version improves every cell's cost from its neighbors', as often as there are cells.
fn least_cost(depths: [Int], start: Index, end: Index) -> Int? {
  var costs = List<Int?>.filled(25, none)
  costs[start] = plain_cost(depths[start])
  for _ in 0..25 {
    for a in 0..25 {
      cost = costs[a] else continue
      for b in 0..25 {
        rows = (cell_at(a).row - cell_at(b).row).abs()
        columns = (cell_at(a).column - cell_at(b).column).abs()
        if rows > 1 or columns > 2 { continue }
        onward = cost + plain_cost(depths[b])
        costs[b] = min(costs[b] else onward, onward)
      }
    }
  }

  costs[end]
}

// The first landing is the shallowest cell, so every way is as deep, and cost alone decides.
test "of the deepest ways, a route is as cheap as the plain version's" (seed: u64) {
  var rng = random.new(seed)
  (start, end) = (rng.below(5), 20 + rng.below(5))
  var depths = List.filled_by(25, _ => 1 + rng.below(9))
  depths[start] = 1
  var chart = Chart()
  for index, depth in depths { chart[cell_at(index)] = water(Meters(depth)) }

  route = find(chart, cell_at(start), cell_at(end))
  cost = route.cells.sum(cell => plain_cost(chart[cell].depth.units / 100))
  expect cost == least_cost(depths, start, end)
}

// ## The cell that holds a way back

fn bottleneck_of(picture: Str, measure: Measure) -> Bottleneck {
  var chart = chart_of(picture)

  // The deepest cells are the stalest.
  for _, edit it in chart { it.visited += 1h * (9 - it.depth.units / 100) }
  to = Cell { row: 0, column: picture.lines()[0].size - 1 }
  bottleneck(chart, Cell { row: 0, column: 0 }, to, measure)
}

test "the best way by depth and the best by freshness each have their own worst cell" {
  picture = "5 2 6 5\n 4 . 5\n. 8 5"
  expect bottleneck_of(picture, :depth) == :at(Cell { row: 1, column: 1 })
  expect bottleneck_of(picture, :freshness) == :at(Cell { row: 0, column: 4 })
}

test "a shoal up a dead end isn't the bottleneck, though it's as shallow" {
  expect bottleneck_of("9 9 3 9\n . . .", :depth) == :at(Cell { row: 0, column: 4 })
  expect bottleneck_of("9 9 3 9\n 3 . .\n3 9", :depth) == :at(Cell { row: 0, column: 4 })
  expect bottleneck_of("9 3 . 9\n 9 . 9\n. 3 9", :depth) == :at(Cell { row: 2, column: 2 })
}

test "without a way, the search gives all the cells that it reached" {
  reached = [Cell { row: 0, column: 0 }, Cell { row: 0, column: 2 }]
  expect bottleneck_of("9 0 . 9", :depth) == :cut_off(Set.of(reached))
  expect bottleneck_of(". 9", :depth) == :cut_off(Set())
}
