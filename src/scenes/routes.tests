// What a captain gets for LANDINGS and ROUTE.
import server/scenarios { move_clock }
import ./scene { eastward, reach, report_level, route_depth, send, south, upload, with_server }

with scenarios

test "anyone can list the landings" {
  with_server(levels: [], () => {
    expect send("captain", "LANDINGS") == """
      OK 5
      west -3.14025 -60.02000
      near -3.14025 -60.01850
      east -3.14025 -60.01450
      upriver -3.14025 -62.02000
      downriver -3.14025 -57.02050
      """
  })
}

test "a captain gets the route, its shallowest spot and the age of its evidence" {
  with_server(levels: [(33h, 20), (0h, 20)], () => {
    upload("ana", eastward([6, 3, 7, 8], 24h))
    upload("bo", eastward([5, 4, 9], 1h))
    report_level("manaus", 0h, 19.67)
    expect send("captain", "ROUTE west near") == """
      OK 7
      depth 2.76
      shallowest -3.14025 -60.01950 2.76 24h00m 1h00m
      stalest -3.14025 -60.01850 7.76 24h00m 24h00m
      via -3.14025 -60.02000 4.99 1h00m 1h00m
      via -3.14025 -60.01950 2.76 24h00m 1h00m
      via -3.14025 -60.01900 6.76 24h00m 1h00m
      via -3.14025 -60.01850 7.76 24h00m 24h00m
      """
    expect send("captain", "ROUTE west east") == "ERR unmeasured"
    expect send("captain", "ROUTE west atlantis") == "ERR no_landing"
  })
}

test "a route closes when the soundings of one of its cells expire" {
  with_server(() => {
    upload("ana", reach(6, 335h + 30m, [south(11, 5, 335h + 30m)]))
    upload("bo", eastward([6; 11], 1h))
    move_clock(29m)
    expect route_depth() == "depth 5.00"
    move_clock(1m)
    expect route_depth() == "ERR unmeasured"
  })
}

test "a route closes when the river drops below a bar" {
  with_server(() => {
    upload("ana", reach(6, 33h, [south(1, 1, 33h)]))
    report_level("manaus", 0h, 19.01)
    expect route_depth() == "depth 0.01"
    report_level("manaus", 0h, 19)
    expect route_depth() == "ERR dry"
  })
}
