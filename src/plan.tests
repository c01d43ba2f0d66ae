import random
import ./chart { Water }
import ./grid { Line }
import ./shapes

const today = Moment.from_seconds(1_800_000_000)

// A cell's neighbors in its own row are nearer than those in the next.
test "of cells that are as near to the end, the nearest is the southern, and then the western" {
  end = Cell { row: 0, column: 1 }
  var ring = copy end.neighbors()[..]
  for (row, column) in [(0, -1), (0, 3), (-1, 0), (-1, 2), (1, 0)] {
    expect nearest(ring.reversed(), end) == Cell { row, column }
    expect nearest(ring, end) == Cell { row, column }
    ring.retain(cell => cell != Cell { row, column })
  }
}

// ## A plain version, from README.md's words

// A patch of river, and what a captain asks of it. Depths are whole meters, and ages whole hours.
data Puzzle { chart: Chart, from: Cell, to: Cell, need: Int, hours: Int, shortest: Shortest = 0 }

const side = 7

fn cell_at(index: Int) -> Cell {
  Cell { row: index / side - 3, column: 2 * (index % side) + index / side % 2 - 6 }
}

// There are few depths and ages, so that cells often tie with each other and with the limits.
fn draw_puzzle(seed: u64) -> Puzzle {
  var rng = random.new(seed), chart = Chart()
  (gaps, depths) = (rng.below(5), 1 + rng.below(7))
  for index in 0..side * side {
    if rng.below(10) < gaps { continue }
    visited = today - 1h * rng.below(6)
    depth = Meters(5 - rng.below(depths))
    chart[cell_at(index)] = Water { depth, sounded: visited - 1h * rng.below(9), visited }
  }

  (from, to) = (cell_at(rng.below(side * side)), cell_at(rng.below(side * side)))
  Puzzle { chart, from, to, need: 1 + rng.below(4), hours: 3 + rng.below(6) }
}

fn Puzzle.limits(self) -> Limits {
  Limits { need: Meters(@need), max_age: 1h * @hours, shortest: @shortest }
}

fn Puzzle.depth(self, cell: Cell) -> Int { @chart[cell].depth.units / 100 }

fn Puzzle.age(self, cell: Cell) -> Int { (today - @chart[cell].visited) / 1h }

fn Puzzle.usable(self) -> List<Cell> {
  @chart.keys().filter(cell => @depth(cell) >= @need and @age(cell) < @hours)
}

fn are_neighbors(a: Cell, b: Cell) -> Bool {
  a != b and (a.row - b.row).abs() <= 1 and (a.column - b.column).abs() <= 2
}

// The least cost of a chain from the start to each of these cells that one reaches.
fn Puzzle.costs(self, cells: [Cell], cost_of: fn(Cell) -> Int) -> Map<Cell, Int> {
  var costs = Map<Cell, Int>(), has_improved = cells.has(@from)
  if has_improved { costs[@from] = cost_of(@from) }
  while has_improved {
    has_improved = false
    for a in cells {
      cost = costs.get(a) else continue
      for b in cells {
        if are_neighbors(a, b) and not (costs.get(b) is some(best) and best <= cost + cost_of(b)) {
          costs[b] = cost + cost_of(b)
          has_improved = true
        }
      }
    }
  }

  costs
}

fn Puzzle.joins(self, cells: [Cell]) -> Bool { @costs(cells, _ => 1).has(@to) }

fn Puzzle.cost(self, cell: Cell) -> Int { 1_000 + 25_000 / (@depth(cell) * @depth(cell)) }

// Any cheapest way will do, so this takes the server's, once it has checked it.
fn Puzzle.way(self) -> List<Cell> {
  usable = @usable()
  open = Map.of(usable, cell => (cell, @chart[cell]))
  way = route.easiest_way(open, @from, @to, Meters(@need)) else panic("usable cells join the ends")
  expect way.first() == @from and way.last() == @to
  for i in 1..way.size { expect are_neighbors(way[i - 1], way[i]) }
  expect way.sum(cell => @cost(cell)) == @costs(usable, cell => @cost(cell))[@to]
  way
}

// The cells at which the legs start and end.
fn Puzzle.turns(self) -> List<Cell> {
  (way, usable) = (@way(), @usable())
  var turns: List<Cell> = [@from], at = 0
  while way[at] != @to {
    var farthest = at
    for end in at + 1..way.size {
      is_allowed = shapes.touched(way[at], way[end]).all(cell => {
        usable.has(cell) and way[at..end + 1].any(replaced => @depth(replaced) <= @depth(cell))
      })

      if is_allowed { farthest = end }
    }

    expect farthest > at
    at = farthest
    turns.push(way[at])
  }

  turns
}

fn Puzzle.is_short(self, from: Cell, to: Cell) -> Bool { Line { from, to }.length() < @shortest }

// The turns that are left by README.md's two steps, when only some legs may be made.
fn Puzzle.joined(self, may_go: fn(Cell, Cell) -> Bool) -> List<Cell> {
  var turns = @turns(), at = 0
  while at + 2 < turns.size {
    if @is_short(turns[at], turns[at + 1]) and may_go(turns[at], turns[at + 2]) {
      _ = turns.remove(at + 1)
    } else {
      at += 1
    }
  }

  if turns.last_items(3) is [a, b, c] and @is_short(b, c) and may_go(a, c) {
    _ = turns.remove(turns.size - 2)
  }

  turns
}

fn Puzzle.is_clear(self, from: Cell, to: Cell) -> Bool {
  usable = @usable()
  shapes.touched(from, to).all(cell => usable.has(cell))
}

fn Puzzle.waypoints(self) -> List<Cell> {
  asked = @joined((_, _) => true)
  for i in 1..asked.size {
    if not @is_clear(asked[i - 1], asked[i]) { return @joined((from, to) => @is_clear(from, to)) }
  }

  asked
}

fn Puzzle.check_extremes(self, cells: [Cell], shallowest: Cell, stalest: Cell) {
  expect cells.has(shallowest) and cells.all(cell => @depth(cell) >= @depth(shallowest))
  expect cells.has(stalest) and cells.all(cell => @age(cell) <= @age(stalest))
}

fn Puzzle.check_plan(self, found: Plan) {
  turns = @waypoints()
  expect found.start == @from and found.legs.size == turns.size - 1
  var touched: List<Cell> = [@from]
  for i, leg in found.legs {
    expect (leg.line.from, leg.line.to) == (turns[i], turns[i + 1])
    cells = shapes.touched(turns[i], turns[i + 1])
    @check_extremes(cells, leg.shallowest, leg.stalest)
    touched.extend(cells)
  }

  @check_extremes(touched, found.shallowest, found.stalest)
  usable = @usable()
  expect touched.all(cell => usable.has(cell))
}

// Whether a chain of these cells can pass through one of them on its way, without doubling back. It
// can unless some other cell stands between that one and both ends.
fn Puzzle.passes(self, cells: [Cell], cell: Cell) -> Bool {
  outward = Puzzle { ..self, from: cell }
  cells.has(cell) and @joins(cells) and outward.joins(cells) and cells.all(gate => {
    reached = outward.costs(cells.filter(other => other != gate), _ => 1)
    gate == cell or reached.has(@from) or reached.has(@to)
  })
}

// No chain of these cells scores better than the one that's named, and one through it scores as
// well.
fn Puzzle.check_worst(self, cells: [Cell], named: Cell, score: fn(Cell) -> Int) {
  expect not @joins(cells.filter(cell => score(cell) > score(named)))
  expect @passes(cells.filter(cell => score(cell) >= score(named)), named)
}

fn Puzzle.check_obstacle(self, found: Obstacle) -> Text {
  expect not @joins(@usable())
  charted = @chart.keys()
  deep = charted.filter(cell => @depth(cell) >= @need)
  if not @joins(charted) {
    by_nearness = @costs(charted, _ => 1).keys().sorted().sorted_by(cell => {
      (50 * (cell.row - @to.row)).pow(2) + (25 * (cell.column - @to.column)).pow(2)
    })

    expect found == :unmeasured(if charted.has(@from) { by_nearness[0] } else { @from })
    "unmeasured"
  } else if not @joins(deep) {
    :shallow(named) = found else panic("it should be shallow")
    @check_worst(charted, named, cell => @depth(cell))
    "shallow"
  } else {
    :stale(named) = found else panic("it should be stale")
    @check_worst(deep, named, cell => -@age(cell))
    "stale"
  }
}

// Returns what kind of answer the puzzle has.
fn Puzzle.check(self) -> Text {
  found = find(@chart, @from, @to, @limits(), today) catch e { return @check_obstacle(e) }

  @check_plan(found)
  min(found.legs.size, 3).with_noun("leg", "legs")
}

test "a plan is that of a plain version" (seed: u64) { _ = draw_puzzle(seed).check() }

// Without this, a change to how puzzles are drawn could leave out a kind of answer.
test "the same holds for puzzles with every kind of answer" {
  var counts = Map<Text, Int>()
  for seed in 0..1_000 { counts.increment(draw_puzzle(u64(seed)).check()) }
  expect counts.size == 7 and counts.all((_, count) => count >= 5)
}

test "a plan with joined legs is that of a plain version" (seed: u64, shortest: Shortest) {
  _ = Puzzle { ..draw_puzzle(seed), shortest }.check()
}

fn Puzzle.kind_of_joining(self) -> Text {
  (unjoined, asked, given) = (@turns(), @joined((_, _) => true), @waypoints())
  if asked == unjoined { return "nothing is short" }
  if given == unjoined { return "every join is skipped" }
  if given != asked { return "some joins are skipped" }
  if given == @joined((from, to) => @is_clear(from, to)) { "as asked" } else { "clear in the end" }
}

// These plans go from corner to corner through most of the patch, so they have more legs to join.
test "the same holds for puzzles with every kind of joining" {
  var counts = Map<Text, Int>()
  for seed in 0..2_000 {
    var puzzle = Puzzle { ..draw_puzzle(u64(seed)), need: 1, hours: 8 }
    usable = puzzle.usable()
    [from, .., to] = usable else continue
    puzzle = Puzzle { ..puzzle, from, to, shortest: [62, 63, 170, 300, 1_000][seed % 5] }
    if not puzzle.joins(usable) { continue }
    _ = puzzle.check()
    counts.increment(puzzle.kind_of_joining())
  }

  expect counts.size == 5  // About one puzzle in a thousand is only clear in the end.
}
