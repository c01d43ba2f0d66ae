import ./fleet { Sample }
import ./grid { Degrees, Position }
import ./levels { Report }
import ./river { Place }
import ./soundings { Sounding }
import ./units { Meters }

const today = Moment.from_seconds(1_800_000_000)

fn cell_at(index: Int) -> Cell { Cell { row: 0, column: 2 * index + 1 } }

// ## Building a state

// Every age counts back from `today`, and every length is in centimeters.
fn report(age: Duration, height: Int) -> Report {
  Report { taken: today - age, height: Meters.units(height) }
}

// The reports, so many days ago, of a river that has risen evenly to this height.
fn daily_reports(days_ago: [Int], height: Int = 2_000, daily_rise: Int = 0) -> List<Report> {
  days_ago.map(days => report(24h * days, height - daily_rise * days))
}

fn last_days(count: Int) -> List<Int> { List.filled_by(count + 1, days => days) }

// A boat finds one depth in all of these cells.
data Pass { boat: Int = 0, age: Duration, depth: Int, cells: List<Cell> = [cell_at(0)] }

fn first_cells(count: Int) -> List<Cell> { List.filled_by(count, cell_at) }

// Reports and passes are sent today, unless they've expired by then. Those are sent when they're
// taken, so that they expire in the store.
fn time_sent(taken: Moment, lifetime: Duration) -> Moment {
  if today - taken < lifetime { today } else { taken }
}

fn State.add_reports(edit self, gauge: Name, reports: [Report]) {
  for it in reports { @record_level(gauge, it, time_sent(it.taken, 30 * 24h)) }
}

fn State.add_passes(edit self, river: River, passes: [Pass]) {
  for pass in passes {
    (taken, depth) = (today - pass.age, Meters.units(pass.depth))
    upload = pass.cells.map(cell => some(Sounding { taken, cell, depth }))
    sent = time_sent(taken, 14 * 24h)
    expect @record_upload("boat-{pass.boat}", upload, river, sent).is_empty()
  }
}

const one_reach = River { gauges: [Place { name: "shore", cell: cell_at(0) }], landings: [] }

fn one_reach_after(reports: [Report], passes: [Pass]) -> State {
  var state = State.new()
  state.add_reports("shore", reports)
  state.add_passes(one_reach, passes)
  state
}

// The river has risen 10 cm a day in the first half of these cells, and fallen 20 cm a day in the
// rest.
fn two_reaches(cell_count: Int) -> River {
  gauges = [
    Place { name: "rising", cell: cell_at(0) },
    Place { name: "falling", cell: cell_at(cell_count - 1) },
  ]
  River { gauges, landings: [] }
}

fn two_reaches_after(river: River, passes: [Pass]) -> State {
  var state = State.new()
  state.add_reports("rising", daily_reports(last_days(16), daily_rise: 10))
  state.add_reports("falling", daily_reports(last_days(16), height: 500, daily_rise: -20))
  state.add_passes(river, passes)
  state
}

// The depth that a captain is told for the first cell of `one_reach`.
fn depth_told(state: State) -> Int? {
  draw_chart(state, one_reach, today).get(cell_at(0))?.depth.units
}

// ## A short route

const short_river = two_reaches(4)

type Boat = Int where 0 <= it <= 2
type CellIndex = Int where 0 <= it <= 2
type Days = Int where 0 <= it <= 15
type Centimeters = Int where 0 <= it <= 900
type Visit { boat: Boat, cell: CellIndex, days_ago: Days, depth: Centimeters }

// Three cells are too few crossings for any boat to be doubted.
fn plain_depth(visits: [Visit]) -> Text {
  var depths = List<Int>()
  for cell in 0..3 {
    daily_rise = if cell < 2 { 10 } else { -20 }
    fresh = visits.filter(visit => visit.cell == cell and visit.days_ago < 14)

    // A rise within a sounding's ten minutes is rounded up to a centimeter, and taken off.
    corrected = fresh.map(visit => {
      visit.depth + daily_rise * visit.days_ago - Int(daily_rise > 0 and visit.days_ago > 0)
    })

    least = corrected.min() else return "unmeasured"
    depths.push(least)
  }

  least = depths.sorted()[0]
  if least <= 0 { "dry" } else { "depth {least / 100}.{(least % 100).zero_pad(2)}" }
}

test "from uploads to the reply, a route's depth is that of a plain version" (visits: List<Visit>) {
  passes = visits.map(it => {
    Pass { boat: it.boat, age: 24h * it.days_ago, depth: it.depth, cells: [cell_at(it.cell)] }
  })

  state = two_reaches_after(short_river, passes)
  answer = deepest_route(state, short_river, cell_at(0), cell_at(2), today)[0] catch reason {
    reason.name
  }

  expect answer == plain_depth(visits)
}

test "one boat's track is a route, whatever its heading" {
  heading = F64(each(0..36) * 10).to_radians()
  track = List.filled_by(100, step => {
    north = (250_000.0 * F64(step) * heading.cos()).to_int() else panic("it's finite")
    east = (250_000.0 * F64(step) * heading.sin()).to_int() else panic("it's finite")
    Position { latitude: Degrees.units(north), longitude: Degrees.units(east) }.cell()
  })

  state = two_reaches_after(short_river, [Pass { age: 0h, depth: 700, cells: track }])
  expect deepest_route(state, short_river, track[0], track[99], today)[0] == "depth 7.00"
}

// ## A whole fleet

const fleet_river = two_reaches(fleet.cell_count)

fn fleet_after(samples: [Sample]) -> State {
  passes = samples.map(it => {
    Pass { boat: it.boat, age: 24h * it.days_ago, depth: it.depth, cells: [cell_at(it.cell)] }
  })

  two_reaches_after(fleet_river, passes)
}

fn lines_for(cell: Int, spot: fleet.Spot) -> List<Text> {
  start = "0.00025 0.{(50 * cell + 25).zero_pad(5)} {Meters.units(spot.depth)}"
  spot.sounded_days_ago.map(days => "{start} {24 * days}h00m {24 * spot.visited_days_ago}h00m")
}

fn check_fleet(seed: u64) {
  samples = fleet.sail(seed)
  (state, records) = (fleet_after(samples), fleet.records_of(samples))

  var standings = List<Text>()
  for boat, it in records {
    if it.crossed {
      standings.push("boat-{boat} {it.standing()} {it.agreeing} {it.deep} {it.shallow}")
    }
  }

  expect boats(state, fleet_river, today) == standings

  // The route is the cells from 2 to 13, if all of them are open.
  var spots = List<fleet.Spot>(), vias = List<Text>()
  for cell in 0..fleet.cell_count {
    spot = fleet.spot_at(samples, records, cell) else {
      expect depth(state, fleet_river, cell_at(cell), today) fails :unmeasured
      continue
    }

    line = depth(state, fleet_river, cell_at(cell), today)[0]
    expect lines_for(cell, spot).has(line)
    if 2 <= cell <= 13 {
      spots.push(spot)
      vias.push(line)
    }
  }

  reply = deepest_route(state, fleet_river, cell_at(2), cell_at(13), today) catch reason {
    [Text(reason.name)]
  }

  expect reply == if spots.size < 12 { ["unmeasured"] } else { route_reply(spots, vias) }
}

fn route_reply(spots: [fleet.Spot], lines: [Text]) -> List<Text> {
  shallowest = spots.find_min_by(spot => spot.depth) else panic("a route has a cell")
  stalest = spots.find_max_by(spot => spot.visited_days_ago) else panic("a route has a cell")
  if spots[shallowest].depth <= 0 { return ["dry"] }
  summary: List<Text> = [
    "depth {Meters.units(spots[shallowest].depth)}",
    "shallowest {lines[shallowest]}",
    "stalest {lines[stalest]}",
  ]
  summary + lines.map(line => "via {line}")
}

test "from a fleet's uploads to the replies, all is as in a plain version" (seed: u64) {
  check_fleet(seed)
}

type Hours = Int where 0 <= it <= 240

// The samples are under four days old, so none expires while the gauges are silent.
test "standings don't change while nothing is reported and nothing expires" (
  seed: u64,
  silence: Hours,
) {
  samples = fleet.sail(seed).map(sample => Sample { ..sample, days_ago: sample.days_ago % 4 })
  state = fleet_after(samples)
  expect boats(state, fleet_river, today + 1h * silence) == boats(state, fleet_river, today)
}

// Without this, a change to how fleets are drawn could leave every boat trusted.
test "the same holds for fleets in which boats get every standing, and shoals are set aside" {
  var standings = Set<Text>(), cells_set_aside = 0
  for seed in 0..30 {
    check_fleet(u64(seed))
    samples = fleet.sail(u64(seed))
    records = fleet.records_of(samples)
    standings.extend(records.map(record => record.standing()))
    for cell in 0..fleet.cell_count {
      spot = fleet.spot_at(samples, records, cell) else continue
      if fleet.fresh_in(samples, cell).any(it => it.depth_today() < spot.depth) {
        cells_set_aside += 1
      }
    }
  }

  expect standings.size == 4
  expect cells_set_aside >= 20
}

// ## A gauge that misses reports

// In centimeters an hour. It's as fast as NOTES.md's margins allow.
type HourlyRise = Int where -2 <= it <= 2
type FreshDays = Int where 0 <= it <= 13
type SounderError = Int where -300 <= it <= 300
type Trip { days_ago: FreshDays, error: Int = 0 }

// Boats sound the same ten cells, which are 10 m deep today. The gauge reports on these days alone.
fn boats_after(trips: [Trip], hourly_rise: HourlyRise, reported: [Days]) -> List<Text> {
  daily_rise = 24 * hourly_rise
  passes = List.filled_by(trips.size, boat => {
    Trip { days_ago, error } = trips[boat]
    depth = 1_000 - daily_rise * days_ago + error
    Pass { boat, age: 24h * days_ago, depth, cells: first_cells(10) }
  })

  boats(one_reach_after(daily_reports(reported, daily_rise: daily_rise), passes), one_reach, today)
}

test "whichever reports a gauge misses, a true sounder is never counted as shallow" (
  sailed: List<FreshDays>,
  hourly_rise: HourlyRise,
  reported: List<Days>,
) {
  lines = boats_after(sailed.map(days_ago => Trip { days_ago }), hourly_rise, reported)
  expect lines.size == if sailed.size < 2 or reported.is_empty() { 0 } else { sailed.size }
  for line in lines { expect line.words().last() == "0" }
}

test "on a steady river, missed reports neither accuse a true sounder nor excuse a deep one" (
  first: FreshDays,
  second: FreshDays,
  error: SounderError,
  reported: Days,
  also_reported: List<Days>,
) {
  trips = [Trip { days_ago: first }, Trip { days_ago: second, error }]
  expect boats_after(trips, 0, [reported] + also_reported) == match error {
    -100..=100 => ["boat-0 confirmed 10 0 0", "boat-1 confirmed 10 0 0"]
    101..=300 => ["boat-0 unchecked 0 0 0", "boat-1 doubted 0 10 0"]
    else => ["boat-0 doubted 0 10 0", "boat-1 unchecked 0 0 0"]
  }
}

test "a true sounder isn't counted as shallow because the river rose fast in a long gap" {
  state = one_reach_after(
    [report(49h, 2_000), report(0h, 2_400)],
    [
      Pass { boat: 0, age: 24h, depth: 604, cells: first_cells(10) },
      Pass { boat: 1, age: 0h, depth: 800, cells: first_cells(10) },
      Pass { boat: 2, age: 0h, depth: 800, cells: first_cells(10) },
    ],
  )
  expect boats(state, one_reach, today)
    == ["boat-0 confirmed 10 0 0", "boat-1 confirmed 10 0 0", "boat-2 confirmed 10 0 0"]
}

type GapDays = Int where 1 <= it <= 12
type DailyRise = Int where -240 <= it <= 240  // in centimeters, and never refused as a jump
type Crew = Int where 0 <= it <= 4
type FreshMinutes = Int where 0 <= it < 13 * 24 * 60
type Crossing { boat: Crew, minutes_ago: FreshMinutes, error: SounderError }

// Boats sound one cell, which is too few for any to be left out of the vote. `heights` has the
// river's for each day back from today, and the gauge reports on these days alone.
fn tallies_after(crossings: [Crossing], heights: [Int], reported: [Int]) -> Tallies {
  reports = reported.map(days_ago => report(24h * days_ago, heights[days_ago]))
  passes = crossings.map(it => {
    (day, minutes) = (it.minutes_ago / 1_440, it.minutes_ago % 1_440)
    height = heights[day] + (heights[day + 1] - heights[day]) * minutes / 1_440
    Pass { boat: it.boat, age: 1m * it.minutes_ago, depth: height + it.error }
  })

  chart.tallies_of(one_reach_after(reports, passes).evidence(one_reach, today))
}

test "a gap never changes how a crossing counts, except to leave a shallow one uncounted" (
  gaps: List<(GapDays, DailyRise)>,
  crossings: List<Crossing>,
) {
  var heights: List<Int> = [10_000], reported: List<Int> = [0]
  for (days, rise) in gaps + [(7, 0), (7, 0)] {
    if heights.size > 14 { break }
    for _ in 0..days { heights.push(heights[heights.size - 1] - rise) }
    reported.push(heights.size - 1)
  }

  on_line = tallies_after(crossings, heights, List.filled_by(heights.size, day => day))
  with_gaps = tallies_after(crossings, heights, reported)
  expect with_gaps.size == on_line.size
  for boat, tally in on_line {
    expect with_gaps[boat] == tally or with_gaps[boat] == crosscheck.Tally { ..tally, shallow: 0 }
  }
}

// ## A sounder that breaks

type EarlierDays = Int where 1 <= it <= 13
type Excess = Int where 101 <= it <= 600  // in centimeters
type Others = Int where 1 <= it <= 4

// Today, boat 0 reads too deep in ten cells, where all the others find 5 m. Then it sails on alone.
test "whatever anyone found before, a boat that now reads deep is doubted and opens no water" (
  earlier: List<(Crew, EarlierDays, Centimeters)>,
  excess: Excess,
  others: Others,
) {
  latest = List.filled_by(others + 1, boat => (boat, 0, 500 + excess * Int(boat == 0)))
  before =
    earlier.map(((boat, days_ago, found)) => (boat % (others + 1), Int(days_ago), Int(found)))
  passes = (latest + before).map(((boat, days_ago, found)) => {
    cells = first_cells(if boat == 0 { 11 } else { 10 })
    Pass { boat, age: 24h * days_ago, depth: found, cells }
  })

  state = one_reach_after(daily_reports(last_days(14)), passes)
  expect boats(state, one_reach, today)[0] == "boat-0 doubted 0 10 0"
  expect depth(state, one_reach, cell_at(10), today) fails :unmeasured
}

// ## A river that moves within minutes

type Minute = Int where 0 <= it <= 30
type Second = Int where 0 <= it < 1_800
type Stage = Int where 0 <= it <= 100  // in centimeters

// The river's height at a second, rounded up, if it runs straight from each report to the next.
fn stage_at(stages: Map<Int, Int>, second: Int) -> Int {
  before = stages.keys().filter(minute => 60 * minute <= second).max() else panic("0 is reported")
  after = stages.keys().filter(minute => 60 * minute > second).min() else return stages[before]
  rise = (stages[after] - stages[before]) * (second - 60 * before)
  stages[before] + rise.ceil_div(60 * (after - before))
}

test "however the river moves, a captain is never told of more water than there is" (
  reports: List<(Minute, Stage)>,
  sounded: Second,
) {
  var stages = Map.of_pairs([(0, 50), (30, 50)])
  for (minute, stage) in reports { stages[minute] = stage }

  // The bed is 5 m below the gauge's zero, and minute 30 is today.
  pass = Pass { age: 30m - 1s * sounded, depth: 500 + stage_at(stages, sounded) }
  state = one_reach_after(stages.map((minute, stage) => report(30m - 1m * minute, stage)), [pass])
  told = depth_told(state) else panic("the cell is charted")
  expect told <= 500 + stages[30]

  // Nor is more taken off than the river moved in the sounding's ten minutes, and what only the
  // latest report shows of a big rise.
  last_but_one = stages.keys().sorted()[stages.size - 2]
  present = min(stages[30], stages[last_but_one] + 50)
  period = List.filled_by(11, minute => stage_at(stages, sounded / 600 * 600 + 60 * minute))
  expect period.any(stage => told >= pass.depth + present - stage)
}

// ## A river that moves fast while its gauge is down

type GapHours = Int where 1 <= it <= 700
type FastRise = Int where -10 <= it <= 10  // in centimeters an hour, and never refused as a jump
type SecondsAgo = Int where 0 <= it < 13 * 24 * 3_600

// The river runs straight from each report to the next, and the latest two are a minute apart.
test "however long a gauge's gaps, a captain is told of no more water than the line would give" (
  gaps: List<(GapHours, FastRise)>,
  sounded: SecondsAgo,
) {
  span = 45 * 24h
  var minute = span / 1m - 1, stage = 20_000
  var stages = Map.of_pairs([(minute + 1, stage), (minute, stage)])
  for (hours, rise) in gaps + [(700, 1), (700, 1)] {
    minutes = min(60 * hours, minute)
    minute -= minutes
    stage -= rise * (minutes / 60)
    stages[minute] = stage
  }

  reports = stages.map((at, height) => report(span - 1m * at, height))
  var state = one_reach_after(reports, [Pass { age: 1s * sounded, depth: 10_000 }])
  _ = state.sweep(today, stages.size)
  told = depth_told(state) else panic("the cell is charted")
  expect told <= 10_000 + 20_000 - stage_at(stages, span / 1s - sounded)
}

// ## A gauge that sends a wrong level

type MinutesAgo = Int where -5 <= it <= 47 * 60
type Typo = Int where -600 <= it <= 600  // in centimeters

// The river never moves, and is 2 m deep. One report is wrong, and the true ones are earlier, but
// may arrive before or after it.
test "whatever a gauge's latest report says, a captain is told half a meter too much at most" (
  wrong_at: MinutesAgo,
  typo: Typo,
  earlier_by: List<(Hours, Bool)>,
  sounded: SecondsAgo,
) {
  var reports: List<Report> = [report(1m * wrong_at, 2_000 + typo)]
  for (hours, arrives_first) in earlier_by {
    true_report = report(1m * wrong_at + 1m + 1h * hours, 2_000)
    reports.insert(if arrives_first { 0 } else { reports.size }, true_report)
  }

  var state = one_reach_after([], [Pass { age: 1s * sounded, depth: 200 }])
  for it in reports {
    state.record_level("shore", it, today) catch :jump {}
  }

  if depth_told(state) is some(told) { expect told <= 250 }
}
