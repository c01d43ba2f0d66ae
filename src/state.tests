const now = Moment.from_seconds(1_800_000_000)

test "a gauge with a full quota can still correct a report, and other gauges have their own" {
  var state = State {}
  for i in 0..max_levels_per_gauge { state.levels.put(("manaus", now - 1s * i), 20) }
  expect state.record_level("manaus", Report { taken: now + 1s, height: 20 }, now) fails :full
  state.record_level("manaus", Report { taken: now, height: 20.5 }, now)
  state.record_level("obidos", Report { taken: now, height: 5 }, now)
  expect state.latest_report("manaus")?.height == 20.5
}
