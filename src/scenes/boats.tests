// Which boats are trusted, and what that does to a captain's answers.
import server/scenarios { move_clock }
import /src/units { Meters }
import ./scene {
  depth_at_west, eastward, Found, plan, reach, report_level, route_depth, send, side, south, upload,
  with_server,
}

with scenarios

fn standings(asking: Str = "manaus") -> List<Text> {
  lines = send(asking, "BOATS").lines().map(line => Text(line))
  expect lines[0] == "OK {lines.size - 1}"
  lines[1..]
}

// ## A sounder that reads deep

test "a boat that reads deep opens no water by itself" {
  with_server(() => {
    upload("ana", eastward([8; 11], 2h))
    expect send("captain", "DEPTH -3.14025 -60.015") == "OK 1\n-3.14025 -60.01500 8.00 2h00m 2h00m"

    upload("bo", eastward([5; 10], 3h))
    expect send("captain", "DEPTH -3.14025 -60.015") == "ERR unmeasured"
    expect depth_at_west() == "5.00 3h00m 3h00m"
    expect standings(asking: "cy") == ["ana doubted 0 10 0", "bo unchecked 0 0 0"]
    expect send("captain", "BOATS") == "ERR denied"
  })
}

test "a boat that reads deep is still doubted when the gauge where it was caught goes silent" {
  with_server(() => {
    upload("ana", eastward([8; 10]))
    upload("bo", eastward([5; 10]))
    move_clock(49h)

    report_level("itacoatiara", -49h, 9)
    upload("ana", [Found { position: "-3.15 -58.44", depth: 8, age: -49h }])
    expect send("captain", "DEPTH -3.15 -58.44") == "ERR unmeasured"
    expect standings() == ["ana doubted 0 10 0", "bo unchecked 0 0 0"]
    expect depth_at_west() == "ERR unmeasured"
  })
}

test "a sounder that breaks on a boat's regular run is doubted, if it's over a meter out" {
  (read, route, ana) = each(
    (Meters(10), "ERR unmeasured", "ana doubted 0 100 0"),
    (Meters(5), "depth 8.00", "ana confirmed 100 0 0"),
  )
  with_server(() => {
    upload("ana", side(100, 4, 240h) + side(100, read, 2h) + reach(8, 1h))
    for boat in ["bo", "cy"] { upload(boat, side(100, 4, 2h)) }
    expect route_depth() == route
    expect standings() == [ana, "bo confirmed 100 0 0", "cy confirmed 100 0 0"]
  })
}

test "a boat's earlier, true passes count for her in cells where she hasn't been since" {
  (broken_cells, route, ana) =
    each((49, "depth 8.00", "ana confirmed 51 49 0"), (50, "ERR unmeasured", "ana doubted 50 50 0"))
  with_server(() => {
    upload("ana", side(100, 4, 240h) + side(broken_cells, 10, 2h) + reach(8, 1h))
    for boat in ["bo", "cy"] { upload(boat, side(100, 4, 2h)) }
    expect route_depth() == route
    expect standings() == [ana, "bo confirmed 100 0 0", "cy confirmed 100 0 0"]
  })
}

test "a doubted boat is trusted again when its crossings expire" {
  with_server(() => {
    upload("ana", side(12, 8, 335h + 50m) + reach(8, 50m))
    upload("bo", side(12, 2, 335h + 50m))
    expect route_depth() == "ERR unmeasured"
    expect standings() == ["ana doubted 0 12 0", "bo unchecked 0 0 0"]

    move_clock(10m)
    expect route_depth() == "depth 8.00"
    expect standings().is_empty()
  })
}

test "a bed that really moves under a regular run doubts nobody" {
  (ana, bo) = each(
    (reach(6, 240h) + reach(4, 2h), reach(4, 2h)),
    (reach(4, 240h) + reach(6, 2h), reach(4, 240h) + reach(6, 2h)),
  )
  with_server(() => {
    upload("ana", ana)
    upload("bo", bo)
    expect route_depth() == "depth 4.00"
    expect standings() == ["ana confirmed 12 0 0", "bo confirmed 12 0 0"]
  })
}

// ## A sounder that reads shallow

test "a boat that reads shallow is believed until a confirmed boat has been there since" {
  with_server(() => {
    for boat in ["ana", "bo"] { upload(boat, eastward([8; 10], 3h)) }
    upload("cy", eastward([1; 10], 2h))
    expect standings() == ["ana confirmed 10 0 0", "bo confirmed 10 0 0", "cy reads_shallow 0 0 10"]
    expect depth_at_west() == "1.00 2h00m 3h00m"

    upload("ana", eastward([9], 2h))
    expect depth_at_west() == "1.00 2h00m 2h00m"
    upload("ana", eastward([9], 110m))
    expect depth_at_west() == "8.00 3h00m 1h50m"
  })
}

test "an outvoted boat's bar stands until a confirmed boat has been there since" {
  (found_by_cy, depth, bo, cy) = each(
    (Meters(9), "depth 1.50", "bo unchecked 0 0 0", "cy doubted 0 12 0"),
    (Meters(7), "depth 7.00", "bo confirmed 12 0 0", "cy confirmed 12 0 0"),
  )
  with_server(() => {
    upload("ana", reach(5, 4h, [south(6, 1.5, 4h)]))
    upload("bo", reach(7, 3h))
    upload("cy", reach(found_by_cy, 2h))
    expect standings() == ["ana reads_shallow 0 0 12", bo, cy]
    expect route_depth() == depth
  })
}

test "a tie outvotes nobody, and one more boat does" {
  with_server(() => {
    for boat in ["ana", "bo"] { upload(boat, reach(2, 2h)) }
    for boat in ["cy", "di"] { upload(boat, reach(5, 1h)) }
    expect route_depth() == "depth 2.00"
    expect plan("west east 3 6").starts_with("ERR shallow ")
    expect standings()
      == ["ana unchecked 0 0 0", "bo unchecked 0 0 0", "cy doubted 0 12 0", "di doubted 0 12 0"]

    upload("eva", reach(5, 1h))
    expect route_depth() == "depth 5.00"
    expect standings() == [
      "ana reads_shallow 0 0 12",
      "bo reads_shallow 0 0 12",
      "cy confirmed 12 0 0",
      "di confirmed 12 0 0",
      "eva confirmed 12 0 0",
    ]
  })
}

test "a boat that's left out of the vote doesn't count toward a tie" {
  with_server(() => {
    upload("ana", reach(2, 2h) + side(12, 2, 2h))
    upload("bo", reach(2, 2h))
    for boat in ["cy", "di"] { upload(boat, reach(5, 1h) + side(12, 5, 1h)) }
    expect route_depth() == "depth 5.00"
    expect standings() == [
      "ana reads_shallow 0 0 12",
      "bo reads_shallow 0 0 12",
      "cy confirmed 24 0 0",
      "di confirmed 24 0 0",
    ]
  })
}

// ## Crossings in a gauge's gap

// The river never moves, but the gauge was down for five days, and Ana sailed in the middle of
// them.
test "a boat isn't outvoted, nor its shoal set aside, because the gauge was down when it sailed" {
  with_server(levels: [(168h, 20), (33h, 20), (0h, 20)], () => {
    upload("ana", eastward([3, 8, 8, 8, 8, 8, 8, 8, 8, 8, 8], 96h))
    for boat in ["bo", "cy"] { upload(boat, eastward([8; 11], 1h)) }
    expect depth_at_west() == "1.74 96h00m 1h00m"
    expect standings() == ["ana confirmed 10 0 1", "bo confirmed 11 0 0", "cy confirmed 11 0 0"]
  })
}

test "a shoal isn't erased because the gauge missed two reports while the river fell" {
  with_server(levels: [(120h, 21.2), (48h, 20), (24h, 20), (0h, 20)], () => {
    upload("ana", side(30, 6.03, 85h) + reach(2, 2h))
    for boat in ["bo", "cy"] { upload(boat, side(30, 6, 83h) + reach(6, 1h)) }
    expect route_depth() == "depth 2.00"
    expect plan("west east 3").starts_with("ERR shallow ")
    expect standings() == ["ana confirmed 30 0 12", "bo confirmed 42 0 0", "cy confirmed 42 0 0"]
  })
}

const ten_day_gap: List<(Duration, Meters)> = [(288h, 22), (48h, 20), (24h, 20), (0h, 20)]

test "a long gap doesn't confirm a sounder that reads deep" {
  with_server(levels: ten_day_gap, () => {
    upload("ana", side(12, 6, 169h) + reach(4, 1h))
    upload("bo", side(12, 4, 167h))
    expect route_depth() == "ERR unmeasured"
    expect standings() == ["ana doubted 0 12 0", "bo unchecked 0 0 0"]
  })
}

test "a long gap doesn't doubt a true sounder" {
  with_server(levels: ten_day_gap, () => {
    upload("ana", side(12, 4, 167h) + reach(4, 1h))
    upload("bo", side(12, 4, 169h))
    expect route_depth() == "depth 4.00"
    expect standings() == ["ana confirmed 12 0 0", "bo confirmed 12 0 0"]
  })
}

test "a shallow crossing that a gap could explain isn't counted" {
  with_server(levels: [(240h, 20), (48h, 20), (24h, 20), (0h, 20)], () => {
    upload("ana", reach(3, 144h))
    for boat in ["bo", "cy"] { upload(boat, reach(5, 1h)) }
    expect route_depth() == "depth 1.08"
    expect standings() == ["ana unchecked 0 0 0", "bo confirmed 12 0 0", "cy confirmed 12 0 0"]
  })
}
