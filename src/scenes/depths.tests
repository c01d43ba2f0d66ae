// How soundings and the river's level make the depth that a captain is told.
import server/scenarios { close, day, move_clock, start, wait, write_file }
import /src/units { Meters }
import ./scene {
  depth_at_east, depth_at_west, eastward, Place, plan, reach, report_level, river_file, route_depth,
  send, token_of, upload, with_server,
}

with scenarios

test "a depth follows the river, even if the gauge reports after the boat" {
  with_server(levels: [], () => {
    upload("ana", eastward([6], 48h))
    report_level("itacoatiara", 0h, 9)
    expect depth_at_west() == "ERR unmeasured"

    report_level("manaus", 0h, 19)
    expect depth_at_west() == "5.04 48h00m 48h00m"  // The river may have fallen since.
    report_level("manaus", 72h, 20.6)
    report_level("manaus", 24h, 19.8)
    expect depth_at_west() == "4.80 48h00m 48h00m"

    move_clock(10h)
    expect depth_at_west() == "4.60 58h00m 58h00m"
    move_clock(39h)
    expect depth_at_west() == "ERR unmeasured"
  })
}

test "a rise just before a sounding isn't counted as extra water" {
  with_server(levels: [(33h, 20), (0h, 20), (1h, 19.9), (51m, 20)], () => {
    upload("ana", eastward([5], 51m))
    expect depth_at_west() == "5.00 1h00m 1h00m"
  })
}

test "soundings are compared at a common level" {
  with_server(levels: [(96h, 23), (33h, 20), (0h, 20)], () => {
    upload("ana", eastward([7], 96h))
    upload("bo", eastward([5], 1h))
    expect depth_at_west() == "4.00 96h00m 1h00m"
  })
}

test "a shallow sounding stands against any number of deeper ones until it expires" {
  with_server(() => {
    upload("ana", eastward([2], 335h + 30m))
    for boat in ["ana", "bo", "cy"] {
      for age in [23h, 1h] { upload(boat, eastward([9], age)) }
    }

    move_clock(29m)
    expect depth_at_west() == "2.00 335h59m 1h29m"
    move_clock(1m)
    expect depth_at_west() == "9.00 23h30m 1h30m"
  })
}

test "a bar that's out of the water has a negative depth" {
  with_server(levels: [(48h, 21), (24h, 21), (0h, 20)], () => {
    upload("ana", reach(0.6, 30h))
    expect depth_at_east() == "-0.40 30h00m 30h00m"
    expect route_depth() == "ERR dry"
    expect plan("east east 0.01") == "ERR shallow -3.14025 -60.01450 -0.40 30h00m 30h00m"
  })
}

test "a new gauge takes over its cells without the old one's history" {
  with_server(() => {
    upload("ana", reach(6, 72h))
    quay = Place { name: "quay", latitude: -3.14025, longitude: -60.0145 }
    write_file("river.json", river_file(more_gauges: [quay]))
    start(["GAUGE_TOKENS=quay:{token_of("quay")}"])
    expect depth_at_east() == "ERR unmeasured"

    expect send("quay", "GAUGE {token_of("quay")}") == "OK 0"
    report_level("quay", 0h, 10)
    expect depth_at_east() == "4.56 72h00m 72h00m"
    expect depth_at_west() == "6.00 72h00m 72h00m"
  })
}

// ## A gap in a gauge's reports

test "a fall that a gauge's reports show is taken off, though they're 49 hours apart" {
  with_server(levels: [(49h, 24), (0h, 20)], () => {
    upload("ana", reach(5, 24h))
    expect route_depth() == "depth 3.04"
  })
}

test "a rise that came before a sounding isn't added to it, though the reports are 49 hours apart" {
  with_server(levels: [(50h, 20), (1h, 24), (0h, 24)], () => {
    upload("ana", reach(5, 26h))
    expect route_depth() == "depth 7.02"
  })
}

test "a slow rise in a long gap still has the margin of 2 cm an hour" {
  with_server(levels: [(96h, 20), (0h, 20.4)], () => {
    upload("ana", reach(5, 72h))
    expect route_depth() == "depth 4.92"
  })
}

// The river fell 15 m in the 20 days that the gauge was down, and Ana sailed two days before it was
// back, when the line stood at 21.50.
test "a long gap still counts once the report that began it is 30 days old" {
  with_server(levels: [(day * 30 - 30m, 35), (day * 10 - 30m, 20), (0h, 20)], () => {
    upload("ana", reach(5, day * 12 - 30m))
    expect route_depth() == "depth 3.50"
    wait(50m, jumps: 10)
    close("captain")
    expect route_depth() == "depth 3.50"
  })
}

// ## A big rise

test "a mistyped level adds half a meter at most, until it's corrected or borne out" {
  (age, height, depth) = each((2h, Meters(20.2), "depth 1.96"), (0h, Meters(23.2), "depth 5.00"))
  with_server(levels: [(48h, 20.2), (26h, 20.2), (2h, 23.2)], () => {
    upload("ana", reach(2, 30h))
    expect route_depth() == "depth 2.50"
    expect send("captain", "GAUGES") == "OK 2\nmanaus 23.20 2h00m\nitacoatiara silent"

    report_level("manaus", 2h, 23.2)  // Sending it again doesn't bear it out.
    expect route_depth() == "depth 2.50"
    report_level("manaus", age, height)
    expect route_depth() == depth
  })
}

test "a rise counts at once up to half a meter, and a fall counts in full" {
  (height, depth) = each((Meters(20.7), "depth 2.50"), (20.71, "depth 2.50"), (19.2, "depth 1.00"))
  with_server(levels: [(48h, 20.2), (24h, 20.2), (0h, height)], () => {
    upload("ana", reach(2, 30h))
    expect route_depth() == depth
  })
}
