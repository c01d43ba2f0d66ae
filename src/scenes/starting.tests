// How the server starts and stops.
import server/scenarios { checkpoint, remove_file, run_command, send_sigterm, start, write_file }
import ./scene { Place, reach, river_file, route_depth, token_of, upload, with_server }

with scenarios

test "a shutdown doesn't wait for an idle client" {
  with_server(levels: [], () => {
    since = checkpoint()
    send_sigterm()
    expect since.exit_codes() == [0]
    elapsed_ms = checkpoint().at - since.at
    expect elapsed_ms < 1000
  })
}

test "the server doesn't start with tokens that it couldn't use" {
  with_server(levels: [], () => {
    send_sigterm()
    since = checkpoint()
    start([
      each(
        "GAUGE_TOKENS=obidos:{token_of("obidos")}",
        "GAUGE_TOKENS=manaus:{token_of("ana")}",
        "BOAT_TOKENS=Boa Viagem:{token_of("ana")}",
      ),
    ])
    expect since.exit_codes() == [2]
  })
}

test "the server doesn't start without its river file, or with a name that isn't allowed" {
  with_server(levels: [], () => {
    send_sigterm()
    if each(true, false) {
      remove_file("river.json")
    } else {
      quay = Place { name: "West Quay", latitude: -3.14025, longitude: -60.02 }
      write_file("river.json", river_file(more_landings: [quay]))
    }

    since = checkpoint()
    start([])
    expect since.exit_codes() == [2]
  })
}

test "a second server doesn't start on a running one's data, and the first goes on" {
  with_server(() => {
    expect run_command("--listen 127.0.0.1:8091 --river river.json").exit_code == 3
    upload("ana", reach(6))
    expect route_depth() == "depth 6.00"
  })
}
