fn at(time: Duration) -> Moment { Moment.epoch() + time }

fn report(time: Duration, height: Height) -> Report { Report { taken: at(time), height } }

test "between two reports, the level is on the line from one to the other" {
  history = History { reports: [report(0h, 20), report(48h, 21), report(51h, 20.9)] }
  expect history.levels_at(at(0h)).possible == Level { low: 20, high: 20 }
  expect history.levels_at(at(12h)).possible == Level { low: 20.25, high: 20.25 }
  expect history.levels_at(at(48h)).possible == Level { low: 21, high: 21 }
  expect history.levels_at(at(49h)).possible == Level { low: 20.96, high: 20.97 }
  expect history.levels_at(at(51h)).possible == Level { low: 20.9, high: 20.9 }
}

test "outside the reports, or in a long gap, the level is less sure with each hour" {
  history = History { reports: [report(0h, 20), report(100h, 22)] }
  expect history.levels_at(at(-10h)).possible == Level { low: 19.8, high: 20.2 }
  expect history.levels_at(at(40h)).possible == Level { low: 19.2, high: 20.8 }
  expect history.levels_at(at(90h)).possible == Level { low: 21.8, high: 22.2 }
  expect history.levels_at(at(100h + 59m)).possible == Level { low: 22, high: 22 }
  expect history.levels_at(at(101h)).possible == Level { low: 21.98, high: 22.02 }
}

test "in a long gap, the level is widened just enough to take in the line" {
  falling = History { reports: [report(0h, 24), report(49h, 20)] }
  expect falling.levels_at(at(0h)).possible == Level { low: 24, high: 24 }
  expect falling.levels_at(at(24h)).possible == Level { low: 22.04, high: 24.48 }
  expect falling.levels_at(at(24h + 30m)).possible == Level { low: 22, high: 24.48 }
  expect falling.levels_at(at(25h)).possible == Level { low: 19.52, high: 21.96 }
  expect falling.levels_at(at(-1h)).possible == Level { low: 23.98, high: 24.02 }
  expect falling.levels_at(at(50h)).possible == Level { low: 19.98, high: 20.02 }
}

test "a likely depth follows the line through a long gap, and the nearest report outside them" {
  history = History { reports: [report(0h, 22), report(240h, 20)] }
  expect history.depth_at_zero(30, at(119h)) == Estimate { least: 5.62, likely: 8.99, most: 10.38 }
  expect history.depth_at_zero(30, at(121h)) == Estimate { least: 7.62, likely: 9, most: 12.38 }
  expect history.depth_at_zero(30, at(-10h)) == Estimate { least: 7.8, likely: 8, most: 8.2 }
  expect history.depth_at_zero(30, at(250h)) == Estimate { least: 9.8, likely: 10, most: 10.2 }
}

test "no gap is too long for the line" {
  years = 3_650 * 24h
  history = History { reports: [report(0h, -100), report(years, 500)] }
  expect history.levels_at(at(years - 1m)).possible == Level { low: 499.99, high: 500 }
}

test "a sounding's level covers a crest or a trough within its ten minutes, and nothing after them" {
  history = History {
    reports: [report(0m, 20), report(3m, 20.4), report(6m, 19.7), report(10m, 20), report(11m, 21)],
  }

  expect history.levels_in_period(at(0m)).possible == Level { low: 19.7, high: 20.4 }
  expect history.levels_in_period(at(10m)).possible == Level { low: 20, high: 21 }
}

test "a gauge has to have reported in the last two days" {
  history = History { reports: [report(0h, 20)] }
  expect History.if_any([]) is none
  expect history.safe_height_if_reporting(at(48h)) == 19.04
  expect history.safe_height_if_reporting(at(48h + 1s)) is none
}

test "the present level is capped by the last report but one, if there is one" {
  expect History { reports: [report(0h, 23)] }.safe_height_if_reporting(at(0h)) == 23

  flood = History { reports: [report(0h, 19), report(24h, 20), report(48h, 23)] }
  expect flood.safe_height_if_reporting(at(48h - 5m)) == 20.5  // The gauge's clock is ahead.
  expect flood.safe_height_if_reporting(at(48h)) == 20.5
  expect flood.safe_height_if_reporting(at(58h)) == 20.5
  expect flood.levels_in_period(at(48h)).possible == Level { low: 23, high: 23 }

  rise = History { reports: [report(0h, 20), report(24h, 20.6)] }
  expect rise.safe_height_if_reporting(at(34h)) == 20.4
}

test "a river can move a meter, and 10 cm more each hour" {
  expect is_plausible(report(0h, 20), report(1m, 21))
  expect not is_plausible(report(0h, 20), report(1m, 21.01))
  expect is_plausible(report(10h, 18), report(0h, 20))
  expect not is_plausible(report(10h, 17.99), report(0h, 20))
}
