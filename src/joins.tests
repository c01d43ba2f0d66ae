import ./charts { bend, beside, cell_at, chart_of, water }
import ./grid { Cell }
import ./shapes

// Every cell that's touched by a line between two of these waypoints is usable, but for the bars.
fn open_water(waypoints: [Cell], bars: [Cell] = []) -> Chart {
  cells = waypoints.flat_map(from => waypoints.flat_map(to => shapes.touched(from, to)))
  chart_of(cells.filter(cell => not bars.has(cell)))
}

fn legs_through(usable: Chart, waypoints: [Cell]) -> List<Leg> {
  List.filled_by(waypoints.size - 1, i => {
    survey(usable, Line { from: waypoints[i], to: waypoints[i + 1] }) else panic("it's on a bar")
  })
}

// Returns the places of the waypoints that are left after the start.
fn kept(waypoints: [Cell], shortest: Int, bars: [Cell] = []) -> List<Int> {
  usable = open_water(waypoints, bars)
  joined = join_short(usable, legs_through(usable, waypoints), shortest)
  joined.map(leg => waypoints.find(leg.line.to) else panic("a waypoint was added"))
}

fn due_east(steps: [Int]) -> List<Cell> { steps.map(step => cell_at(0, 2 * step)) }

test "a plan of one leg, or of none, stays as it is" {
  expect kept(due_east([0]), 1_000).is_empty()
  expect kept(due_east([0, 1]), 1_000) == [1]
}

test "a leg is short only if it's less than the shortest" {
  waypoints = due_east([0, 4, 6, 10])
  expect kept(waypoints, each(0, 111)) == [1, 2, 3]
  expect kept(waypoints, 112) == [1, 3]
}

test "a joined leg is joined again for as long as it's short" {
  expect kept(due_east([0, 1, 2, 3, 4, 5, 6]), 150) == [3, 6]
}

test "a last leg that's short is joined to the one before it, even if it's been joined already" {
  expect kept(due_east([0, 4, 8, 9]), 150) == [1, 3]
  expect kept(due_east([0, 4, 8, 9, 10]), 150) == [1, 4]
}

test "the last leg is joined back just once, though a hairpin leaves it short" {
  expect kept(due_east([0, 4, 7]) + [cell_at(1, 11)], 150) == [1, 3]
}

test "a joined leg may touch water that's shallower and staler than either of the old ones" {
  var usable = open_water(bend)
  usable[beside] = water(0.01, 30h)
  line = Line { from: bend[0], to: bend[2] }
  expect join_short(usable, legs_through(usable, bend), 63)
    == [Leg { line, shallowest: beside, stalest: beside }]
}

test "a short leg stays if joining it would touch a cell that isn't usable" {
  expect kept(bend, each(63, 1_000), [beside]) == [1, 2]
}

test "a leg that has to stay isn't joined to the one before it instead" {
  expect kept([cell_at(-4, -4)] + bend, 100, [beside]) == [1, 2, 3]
}

test "a short last leg stays if joining it would touch a cell that isn't usable" {
  expect kept([cell_at(0, -8), cell_at(0, 0), cell_at(1, 1)], 100, [beside]) == [1, 2]
}

test "the legs after one that has to stay are still joined" {
  expect kept(bend + [cell_at(2, 8), cell_at(2, 16), cell_at(2, 18)], 100, [beside]) == [1, 3, 5]
}

test "a leg is joined as far as it safely can be" {
  expect kept([cell_at(0, -4), cell_at(0, -2)] + bend[..2], 1_000, [beside]) == [2, 3]
}

test "a bar doesn't stop a join if the leg is clear of it once it's joined again" {
  expect kept(bend + [cell_at(2, 8), cell_at(2, 16)], 120, [beside]) == [3, 4]

  // Here it's the last leg that takes it clear.
  expect kept(bend + [cell_at(3, 1)], 100, [beside]) == [3]
}
