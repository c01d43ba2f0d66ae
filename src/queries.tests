import ./fleet { Sample }
import ./grid { Degrees, Position }
import ./levels { Report }
import ./river { Place }
import ./soundings { Sounding }
import ./units { Meters }

const today = Moment.from_seconds(1_800_000_000)

fn cell_at(index: Int) -> Cell { Cell { row: 0, column: 2 * index + 1 } }

// Cells 0 and 1 belong to a gauge where the river has risen 10 cm a day, and cell 2 to one where it
// has fallen 20 cm a day.
const two_reaches = River {
  gauges: [Place { name: "rising", cell: cell_at(0) }, Place { name: "falling", cell: cell_at(3) }],
  landings: [],
}

fn state_with_levels() -> State {
  var state = State.new()
  for days_ago in 0..=16 {
    taken = today - 24h * days_ago
    state.record_level(
      "rising",
      Report { taken, height: Meters.units(2_000 - 10 * days_ago) },
      today,
    )
    state.record_level(
      "falling",
      Report { taken, height: Meters.units(500 + 20 * days_ago) },
      today,
    )
  }

  state
}

type Boat = ana | bela | cida
type CellIndex = Int where 0 <= it <= 2
type Days = Int where 0 <= it <= 15
type Centimeters = Int where 0 <= it <= 900
type Pass { boat: Boat, cell: CellIndex, days_ago: Days, depth: Centimeters }

// Three cells are too few crossings for any boat to be doubted.
fn plain_depth(passes: [Pass]) -> Text {
  var depths = List<Int>()
  for cell in 0..3 {
    daily_rise = if cell < 2 { 10 } else { -20 }
    fresh = passes.filter(pass => pass.cell == cell and pass.days_ago < 14)

    // A rise within a sounding's ten minutes is rounded up to a centimeter, and taken off.
    corrected = fresh.map(pass => {
      pass.depth + daily_rise * pass.days_ago - Int(daily_rise > 0 and pass.days_ago > 0)
    })

    least = corrected.min() else return "unmeasured"
    depths.push(least)
  }

  least = depths.sorted()[0]
  if least <= 0 { "dry" } else { "depth {least / 100}.{(least % 100).zero_pad(2)}" }
}

test "from uploads to the reply, a route's depth is that of a plain version" (passes: List<Pass>) {
  var state = state_with_levels()
  for pass in passes {
    taken = today - 24h * pass.days_ago
    sounding = Sounding { taken, cell: cell_at(pass.cell), depth: Meters.units(pass.depth) }

    // It's uploaded when it's taken, so that it can expire in the store.
    expect state.record_upload(pass.boat.name, [sounding], two_reaches, taken).is_empty()
  }

  answer = deepest_route(state, two_reaches, cell_at(0), cell_at(2), today)[0] catch reason {
    reason.name
  }

  expect answer == plain_depth(passes)
}

test "one boat's track is a route, whatever its heading" {
  heading = F64(each(0..36) * 10).to_radians()
  track = List.filled_by(100, step => {
    north = (250_000.0 * F64(step) * heading.cos()).to_int() else panic("it's finite")
    east = (250_000.0 * F64(step) * heading.sin()).to_int() else panic("it's finite")
    Position { latitude: Degrees.units(north), longitude: Degrees.units(east) }.cell()
  })

  var state = state_with_levels()
  upload = track.map(cell => some(Sounding { taken: today, cell, depth: 7 }))
  expect state.record_upload("ana", upload, two_reaches, today).is_empty()
  expect deepest_route(state, two_reaches, track[0], track[99], today)[0] == "depth 7.00"
}

// ## A whole fleet

// These are the gauges of `two_reaches`, moved so that each has half of the fleet's row.
const fleet_river = River {
  gauges: [
    Place { name: "rising", cell: cell_at(0) },
    Place { name: "falling", cell: cell_at(fleet.cell_count - 1) },
  ],
  landings: [],
}

fn state_after(samples: [Sample]) -> State {
  var state = state_with_levels()
  for sample in samples {
    taken = today - 24h * sample.days_ago
    sounding = Sounding { taken, cell: cell_at(sample.cell), depth: Meters.units(sample.depth) }
    expect state.record_upload("boat-{sample.boat}", [sounding], fleet_river, taken).is_empty()
  }

  state
}

fn lines_for(cell: Int, spot: fleet.Spot) -> List<Text> {
  start = "0.00025 0.{(50 * cell + 25).zero_pad(5)} {Meters.units(spot.depth)}"
  spot.sounded_days_ago.map(days => "{start} {24 * days}h00m {24 * spot.visited_days_ago}h00m")
}

fn check_fleet(seed: u64) {
  samples = fleet.sail(seed)
  (state, records) = (state_after(samples), fleet.records_of(samples))

  var standings = List<Text>()
  for boat, it in records {
    if it.crossed {
      standings.push("boat-{boat} {it.standing()} {it.agreeing} {it.deep} {it.shallow}")
    }
  }

  expect boats(state, fleet_river, today) == standings

  // The route is the cells from 2 to 13, if all of them are open.
  var spots = List<fleet.Spot>(), vias = List<Text>()
  for cell in 0..fleet.cell_count {
    spot = fleet.spot_at(samples, records, cell) else {
      expect depth(state, fleet_river, cell_at(cell), today) fails :unmeasured
      continue
    }

    line = depth(state, fleet_river, cell_at(cell), today)[0]
    expect lines_for(cell, spot).has(line)
    if 2 <= cell <= 13 {
      spots.push(spot)
      vias.push(line)
    }
  }

  reply = deepest_route(state, fleet_river, cell_at(2), cell_at(13), today) catch reason {
    [Text(reason.name)]
  }

  expect reply == if spots.size < 12 { ["unmeasured"] } else { route_reply(spots, vias) }
}

fn route_reply(spots: [fleet.Spot], lines: [Text]) -> List<Text> {
  shallowest = spots.find_min_by(spot => spot.depth) else panic("a route has a cell")
  stalest = spots.find_max_by(spot => spot.visited_days_ago) else panic("a route has a cell")
  if spots[shallowest].depth <= 0 { return ["dry"] }
  summary: List<Text> = [
    "depth {Meters.units(spots[shallowest].depth)}",
    "shallowest {lines[shallowest]}",
    "stalest {lines[stalest]}",
  ]
  summary + lines.map(line => "via {line}")
}

test "from a fleet's uploads to the replies, all is as in a plain version" (seed: u64) {
  check_fleet(seed)
}

type Hours = Int where 0 <= it <= 240

// The samples are under four days old, so none expires while the gauges are silent.
test "standings don't change while nothing is reported and nothing expires" (
  seed: u64,
  silence: Hours,
) {
  samples = fleet.sail(seed).map(sample => Sample { ..sample, days_ago: sample.days_ago % 4 })
  state = state_after(samples)
  expect boats(state, fleet_river, today + 1h * silence) == boats(state, fleet_river, today)
}

// Without this, a change to how fleets are drawn could leave every boat trusted.
test "the same holds for fleets in which boats get every standing, and shoals are set aside" {
  var standings = Set<Text>(), cells_set_aside = 0
  for seed in 0..30 {
    check_fleet(u64(seed))
    samples = fleet.sail(u64(seed))
    records = fleet.records_of(samples)
    standings.extend(records.map(record => record.standing()))
    for cell in 0..fleet.cell_count {
      spot = fleet.spot_at(samples, records, cell) else continue
      if fleet.fresh_in(samples, cell).any(it => it.depth_today() < spot.depth) {
        cells_set_aside += 1
      }
    }
  }

  expect standings.size == 4
  expect cells_set_aside >= 20
}

// ## A gauge that misses reports

const one_reach = River { gauges: [Place { name: "shore", cell: cell_at(0) }], landings: [] }

// In centimeters an hour. It's as fast as NOTES.md's margins allow.
type HourlyRise = Int where -2 <= it <= 2
type FreshDays = Int where 0 <= it <= 13
type SounderError = Int where -300 <= it <= 300
type Trip { days_ago: FreshDays, error: Int = 0 }

// Boats sound the same ten cells, which are 10 m deep today. The gauge reports on these days alone.
fn boats_after(trips: [Trip], hourly_rise: HourlyRise, reported: [Days]) -> List<Text> {
  var state = State.new()
  for days_ago in reported {
    height = Meters.units(2_000 - 24 * days_ago * hourly_rise)
    state.record_level("shore", Report { taken: today - 24h * days_ago, height }, today)
  }

  for boat, trip in trips {
    taken = today - 24h * trip.days_ago
    depth = Meters.units(1_000 - 24 * trip.days_ago * hourly_rise + trip.error)
    upload = List.filled_by(10, cell => some(Sounding { taken, cell: cell_at(cell), depth }))
    expect state.record_upload("boat-{boat}", upload, one_reach, today).is_empty()
  }

  boats(state, one_reach, today)
}

test "whichever reports a gauge misses, a true sounder is never counted as shallow" (
  sailed: List<FreshDays>,
  hourly_rise: HourlyRise,
  reported: List<Days>,
) {
  lines = boats_after(sailed.map(days_ago => Trip { days_ago }), hourly_rise, reported)
  expect lines.size == if sailed.size < 2 or reported.is_empty() { 0 } else { sailed.size }
  for line in lines { expect line.words().last() == "0" }
}

test "on a steady river, missed reports neither accuse a true sounder nor excuse a deep one" (
  first: FreshDays,
  second: FreshDays,
  error: SounderError,
  reported: Days,
  also_reported: List<Days>,
) {
  trips = [Trip { days_ago: first }, Trip { days_ago: second, error }]
  expect boats_after(trips, 0, [reported] + also_reported) == match error {
    -100..=100 => ["boat-0 confirmed 10 0 0", "boat-1 confirmed 10 0 0"]
    101..=300 => ["boat-0 unchecked 0 0 0", "boat-1 doubted 0 10 0"]
    else => ["boat-0 doubted 0 10 0", "boat-1 unchecked 0 0 0"]
  }
}

test "a true sounder isn't counted as shallow because the river rose fast in a long gap" {
  var state = State.new()
  for (age, height) in [(49h, Meters(20)), (0h, Meters(24))] {
    state.record_level("shore", Report { taken: today - age, height }, today)
  }

  passes: List<(Name, Duration, Meters)> = [("ana", 24h, 6.04), ("bela", 0h, 8), ("cida", 0h, 8)]
  for (boat, age, depth) in passes {
    upload =
      List.filled_by(10, at => some(Sounding { taken: today - age, cell: cell_at(at), depth }))
    expect state.record_upload(boat, upload, one_reach, today).is_empty()
  }

  expect boats(state, one_reach, today)
    == ["ana confirmed 10 0 0", "bela confirmed 10 0 0", "cida confirmed 10 0 0"]
}

type GapDays = Int where 1 <= it <= 12
type DailyRise = Int where -240 <= it <= 240  // in centimeters, and never refused as a jump
type Crew = Int where 0 <= it <= 4
type FreshMinutes = Int where 0 <= it < 13 * 24 * 60
type Crossing { boat: Crew, minutes_ago: FreshMinutes, error: SounderError }

// Boats sound one cell, which is too few for any to be left out of the vote. `heights` has the
// river's for each day back from today, and the gauge reports on these days alone.
fn tallies_after(crossings: [Crossing], heights: [Int], reported: [Int]) -> Tallies {
  var state = State.new()
  for days_ago in reported {
    report = Report { taken: today - 24h * days_ago, height: Meters.units(heights[days_ago]) }
    state.record_level("shore", report, today)
  }

  for it in crossings {
    (day, minutes) = (it.minutes_ago / 1_440, it.minutes_ago % 1_440)
    height = heights[day] + (heights[day + 1] - heights[day]) * minutes / 1_440
    depth = Meters.units(height + it.error)
    sounding = Sounding { taken: today - 1m * it.minutes_ago, cell: cell_at(0), depth }
    expect state.record_upload("boat-{it.boat}", [sounding], one_reach, today).is_empty()
  }

  chart.tallies_of(state.evidence(one_reach, today))
}

test "a gap never changes how a crossing counts, except to leave a shallow one uncounted" (
  gaps: List<(GapDays, DailyRise)>,
  crossings: List<Crossing>,
) {
  var heights: List<Int> = [10_000], reported: List<Int> = [0]
  for (days, rise) in gaps + [(7, 0), (7, 0)] {
    if heights.size > 14 { break }
    for _ in 0..days { heights.push(heights[heights.size - 1] - rise) }
    reported.push(heights.size - 1)
  }

  on_line = tallies_after(crossings, heights, List.filled_by(heights.size, day => day))
  with_gaps = tallies_after(crossings, heights, reported)
  expect with_gaps.size == on_line.size
  for boat, tally in on_line {
    expect with_gaps[boat] == tally or with_gaps[boat] == crosscheck.Tally { ..tally, shallow: 0 }
  }
}

// ## A sounder that breaks

type EarlierDays = Int where 1 <= it <= 13
type Excess = Int where 101 <= it <= 600  // in centimeters
type Others = Int where 1 <= it <= 4

// Today, boat 0 reads too deep in ten cells, where all the others find 5 m. Then it sails on alone.
test "whatever anyone found before, a boat that now reads deep is doubted and opens no water" (
  earlier: List<(Crew, EarlierDays, Centimeters)>,
  excess: Excess,
  others: Others,
) {
  var state = State.new()
  for days_ago in 0..=14 {
    state.record_level("shore", Report { taken: today - 24h * days_ago, height: 20 }, today)
  }

  var passes = List.filled_by(others + 1, boat => (boat, 0, 500 + excess * Int(boat == 0)))
  for (boat, days_ago, found) in earlier { passes.push((boat % (others + 1), days_ago, found)) }
  for (boat, days_ago, found) in passes {
    upload = List.filled_by(if boat == 0 { 11 } else { 10 }, at => {
      some(Sounding {
        taken: today - 24h * days_ago,
        cell: cell_at(at),
        depth: Meters.units(found),
      })
    })

    expect state.record_upload("boat-{boat}", upload, one_reach, today).is_empty()
  }

  expect boats(state, one_reach, today)[0] == "boat-0 doubted 0 10 0"
  expect depth(state, one_reach, cell_at(10), today) fails :unmeasured
}

// ## A river that moves within minutes

type Minute = Int where 0 <= it <= 30
type Second = Int where 0 <= it < 1_800
type Stage = Int where 0 <= it <= 100  // in centimeters

// The river's height at a second, rounded up, if it runs straight from each report to the next.
fn stage_at(stages: Map<Int, Int>, second: Int) -> Int {
  before = stages.keys().filter(minute => 60 * minute <= second).max() else panic("0 is reported")
  after = stages.keys().filter(minute => 60 * minute > second).min() else return stages[before]
  rise = (stages[after] - stages[before]) * (second - 60 * before)
  stages[before] + rise.ceil_div(60 * (after - before))
}

test "however the river moves, a captain is never told of more water than there is" (
  reports: List<(Minute, Stage)>,
  sounded: Second,
) {
  start = today - 30m
  var stages = Map.of_pairs([(0, 50), (30, 50)]), state = State.new()
  for (minute, stage) in reports { stages[minute] = stage }
  for minute, stage in stages {
    report = Report { taken: start + 1m * minute, height: Meters.units(stage) }
    state.record_level("shore", report, today)
  }

  // The bed is 5 m below the gauge's zero.
  depth = Meters.units(500 + stage_at(stages, sounded))
  sounding = Sounding { taken: start + 1s * sounded, cell: cell_at(0), depth }
  expect state.record_upload("ana", [sounding], one_reach, today).is_empty()
  told = draw_chart(state, one_reach, today)[cell_at(0)].depth.units
  expect told <= 500 + stages[30]

  // Nor is more taken off than the river moved in the sounding's ten minutes, and what only the
  // latest report shows of a big rise.
  last_but_one = stages.keys().sorted()[stages.size - 2]
  present = min(stages[30], stages[last_but_one] + 50)
  period = List.filled_by(11, minute => stage_at(stages, sounded / 600 * 600 + 60 * minute))
  expect period.any(stage => told >= depth.units + present - stage)
}

// ## A river that moves fast while its gauge is down

type GapHours = Int where 1 <= it <= 700
type FastRise = Int where -10 <= it <= 10  // in centimeters an hour, and never refused as a jump
type SecondsAgo = Int where 0 <= it < 13 * 24 * 3_600

// The river runs straight from each report to the next, and the latest two are a minute apart.
test "however long a gauge's gaps, a captain is told of no more water than the line would give" (
  gaps: List<(GapHours, FastRise)>,
  sounded: SecondsAgo,
) {
  start = today - 45 * 24h
  var minute = 45 * 24 * 60 - 1, stage = 20_000
  var stages = Map.of_pairs([(minute + 1, stage), (minute, stage)])
  for (hours, rise) in gaps + [(700, 1), (700, 1)] {
    minutes = min(60 * hours, minute)
    minute -= minutes
    stage -= rise * (minutes / 60)
    stages[minute] = stage
  }

  var state = State.new()
  for at, height in stages {
    report = Report { taken: start + 1m * at, height: Meters.units(height) }
    state.record_level("shore", report, report.taken)
  }

  _ = state.sweep(today, stages.size)
  sounding = Sounding { taken: today - 1s * sounded, cell: cell_at(0), depth: 100 }
  expect state.record_upload("ana", [sounding], one_reach, today).is_empty()
  told = draw_chart(state, one_reach, today)[cell_at(0)].depth.units
  expect told <= 10_000 + 20_000 - stage_at(stages, (sounding.taken - start) / 1s)
}

// ## A gauge that sends a wrong level

type MinutesAgo = Int where -5 <= it <= 47 * 60
type Typo = Int where -600 <= it <= 600  // in centimeters

// The river never moves, and is 2 m deep. One report is wrong, and the true ones are earlier, but
// may arrive before or after it.
test "whatever a gauge's latest report says, a captain is told half a meter too much at most" (
  wrong_at: MinutesAgo,
  typo: Typo,
  earlier_by: List<(Hours, Bool)>,
  sounded: SecondsAgo,
) {
  wrong = Report { taken: today - 1m * wrong_at, height: Meters.units(2_000 + typo) }
  var reports: List<Report> = [wrong]
  for (hours, arrives_first) in earlier_by {
    report = Report { taken: wrong.taken - 1m - 1h * hours, height: 20 }
    reports.insert(if arrives_first { 0 } else { reports.size }, report)
  }

  var state = State.new()
  for report in reports {
    state.record_level("shore", report, today) catch :jump {}
  }

  sounding = Sounding { taken: today - 1s * sounded, cell: cell_at(0), depth: 2 }
  expect state.record_upload("ana", [sounding], one_reach, today).is_empty()
  if draw_chart(state, one_reach, today).get(cell_at(0)) is some(water) {
    expect water.depth <= 2.5
  }
}
