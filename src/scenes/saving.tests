// What becomes of a report when the disk, the power or the server fails.
import server/scenarios { power_loss, set_disk_fault, start }
import ./scene {
  depth_at_west, eastward, level_request, reach, route_depth, send, south, upload, upload_request,
  with_server,
}

with scenarios

test "a level that can't be saved isn't confirmed" {
  with_server(levels: [], () => {
    set_disk_fault(:full)
    expect send("manaus", level_request(0h, 21.5)) == "ERR down"
  })
}

// This runs many times, each with a different fault inside `simulate`: a crash, a power loss, a
// full disk or a failed sync, at each write and sync in turn. The upload's first line is a shoal,
// and its last opens the route.
test "whatever fails, an upload is saved whole or not at all, and a confirmed one is kept" {
  with_server(levels: [(33h, 20), (0h, 20)], () => {
    upload("ana", eastward([6; 11], 1h))
    request = upload_request([south(0, 2, 0h)] + reach(6, 0h)[1..])
    reply = simulate(() => send("bo", request))

    power_loss()
    start([])
    depth = route_depth()
    was_dropped = depth == "ERR unmeasured" and depth_at_west().starts_with("6.00 ")
    expect depth == "depth 2.00" or (was_dropped and reply != "OK 0")
  })
}

test "whatever fails, a confirmed level is kept" {
  with_server(levels: [(33h, 20), (0h, 20)], () => {
    upload("ana", reach(6, 33h))
    reply = simulate(() => send("manaus", level_request(0h, 19)))

    power_loss()
    start([])
    depth = route_depth()
    expect depth == "depth 5.00" or (depth == "depth 6.00" and reply != "OK 0")
  })
}
