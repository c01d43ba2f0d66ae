import ./river { Place }

const now = Moment.from_seconds(1_800_000_000)

test "a gauge with a full quota can still correct a report, and other gauges have their own" {
  var state = State {}
  for i in 0..max_levels_per_gauge { state.levels.put(("manaus", now - 1s * i), 20) }
  expect state.record_level("manaus", Report { taken: now + 1s, height: 20 }, now) fails :full
  state.record_level("manaus", Report { taken: now, height: 20.5 }, now)
  state.record_level("obidos", Report { taken: now, height: 5 }, now)
  expect state.latest_report("manaus")?.height == 20.5
}

test "a gauge's quota counts only its reports from the last 30 days" {
  var state = State {}
  for i in 0..max_levels_per_gauge { state.levels.put(("manaus", now + 1s * i), 20) }
  later = now + 30 * 24h
  report = Report { taken: later, height: 20 }
  expect state.record_level("manaus", report, later - 1us) fails :full
  state.record_level("manaus", report, later)
  expect state.record_level("manaus", Report { ..report, taken: later + 1s }, later) fails :full
}

// With few times and heights, reports often replace each other, and differ by just the limit.
type Slot = Int where 0 <= it <= 7   // in steps of 150 minutes
type Step = Int where 0 <= it <= 30  // of 10 cm
type Gauge = manaus | obidos

test "a level is refused just when it jumps from its gauge's nearest report on either side" (
  reports: List<(Gauge, Slot, Step)>,
) {
  var state = State {}, model = [Map<Int, Int>(), Map<Int, Int>()]
  start = now - 24h
  for (gauge, slot, step) in reports {
    (minute, height) = (150 * slot, 10 * step)
    edit heights = model[Int(gauge)]
    before = heights.keys().filter(other => other < minute).max()
    after = heights.keys().filter(other => other > minute).min()
    jumps = [before, after].any(neighbor => {
      neighbor is some(other)
        and (height - heights[other]).abs() > 100 + 10 * ((minute - other).abs() / 60)
    })

    report = Report { taken: start + 1m * minute, height: Height.units(height) }
    if jumps {
      expect state.record_level(gauge.name, report, now) fails :jump
    } else {
      state.record_level(gauge.name, report, now)
      heights[minute] = height
    }

    stored = state.levels.all()
      .under(gauge.name)
      .map(row => { ((row.key().1 - start) / 1m, row.value().units) })

    expect Map.of_pairs(stored) == heights
  }
}

const amazon = River {
  gauges: [Place { name: "manaus", cell: Cell { row: 0, column: 1 } }],
  landings: [],
}

fn sounding(taken: Moment, depth: Depth) -> Sounding? {
  Sounding { taken, cell: Cell { row: 0, column: 1 }, depth }
}

test "of a boat's soundings in one cell and ten minutes, the shallowest is kept" {
  var state = State {}
  upload = [sounding(now - 9m, 8), sounding(now - 5m, 3), sounding(now - 1s, 9), sounding(now, 7)]
  for _ in 0..2 {
    expect state.record_upload("ana", upload, amazon, now).is_empty()
  }

  expect state.soundings.all().map(row => (row.key().1, row.value())) == [(now - 10m, 3), (now, 7)]
}

test "a boat with a full quota can still repeat an upload, and other boats have their own" {
  set_time_limit(120s)
  var state = State {}
  for i in 0..max_soundings_per_boat {
    state.soundings.put(("ana", now, Cell { row: 0, column: 2 * i + 1 }), 5)
  }

  expect state.record_upload("ana", [sounding(now, 4)], amazon, now).is_empty()
  expect state.record_upload("bela", [sounding(now - 1h, 4)], amazon, now).is_empty()
  expect state.record_upload("ana", [sounding(now - 1h, 4)], amazon, now) fails :full
}

type Boat = ana | ana_2 | bela
type Period = Int where -2 <= it <= 2  // of ten minutes, from the one that expires just now
type Column = Int where 0 <= it <= 3
type Limit = Int where 0 <= it <= 12

test "only unexpired soundings count toward the limits, and no more than those allow are kept" (
  rows: List<(Boat, Period, Column)>,
  sender: Boat,
  per_boat: Limit,
  in_all: Limit,
) {
  var state = State {}, fresh = Set<SoundingKey>()
  for (boat, period, column) in rows {
    key: SoundingKey = (boat.name, now - 14 * 24h + 10m * period, Cell { row: 0, column })
    state.soundings.put(key, 5)
    if period > 0 { fresh.add(key) }
  }

  if fresh.count(key => key.0 == sender.name) > per_boat or fresh.size > in_all {
    expect state.keep_to_limits(sender.name, per_boat, in_all, now) fails :full
    return
  }

  state.keep_to_limits(sender.name, per_boat, in_all, now)
  expect fresh.all(key => state.soundings.has(key))
  expect state.soundings.count_under(sender.name) <= per_boat and state.soundings.size() <= in_all
}

test "expired evidence is removed a batch at a time, and nothing else is" {
  var state = State {}
  for name in ["ana", "ana-2"] {
    _ = state.record_upload(
      name,
      [sounding(now - 20m, 5), sounding(now - 10m, 5), sounding(now, 5)],
      amazon,
      now,
    )
    for age in [17 * 24h, 15 * 24h] {
      state.record_level(name, Report { taken: now - age, height: 20 }, now)
    }
  }

  later = now + 14 * 24h - 1s
  expect [state.sweep(later, 5), state.sweep(later, 5)] == [5, 1]
  expect state.soundings.all().map(row => row.key().1) == [now, now]
  expect state.levels.all().map(row => row.key().1) == [now - 15 * 24h, now - 15 * 24h]
}

test "an old report is kept until the gap after it can hold no unexpired sounding" {
  var state = State {}
  for age in [40 * 24h, 39 * 24h, 13 * 24h] { state.levels.put(("manaus", now - age), 20) }
  state.levels.put(("itacoatiara", now - 31 * 24h), 9)

  expect state.sweep(now + 24h - 1s, 5) == 2
  expect state.levels.all().map(row => row.key().1) == [now - 39 * 24h, now - 13 * 24h]
  expect state.sweep(now + 24h, 5) == 1
  expect state.levels.all().map(row => row.key().1) == [now - 13 * 24h]
}

// This breaks the rule in `State.rules` on purpose, which the commands never do.
test "the store refuses to deepen a sounding, or to remove one early" {
  key: SoundingKey = ("ana", now, Cell { row: 0, column: 1 })
  var before = State {}
  before.soundings.put(key, 5)

  cases: List<(Depth?, Duration, Bool)> = [
    (4.99, 0s, true),
    (5.01, 0s, false),
    (none, 14 * 24h - 1s, false),
    (none, 14 * 24h, true),
  ]
  for (new_depth, age, is_allowed) in cases {
    var after = copy before, tx = saved_state.fake_tx("", now + age)
    if new_depth is some(depth) {
      after.soundings.put(key, depth)
    } else {
      after.soundings.remove(key)
    }

    saved_state.run_rules(before, after, edit tx)
    expect (tx.broken_rule is none) == is_allowed
  }
}
