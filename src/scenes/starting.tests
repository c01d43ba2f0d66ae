// How the server starts and stops.
import server/scenarios { checkpoint, send_sigterm, start }
import ./scene { token_of, with_server }

with scenarios

test "a shutdown doesn't wait for an idle client" {
  with_server(levels: [], () => {
    since = checkpoint()
    send_sigterm()
    expect since.exit_codes() == [0]
    elapsed_ms = checkpoint().at - since.at
    expect elapsed_ms < 1000
  })
}

test "the server doesn't start with tokens that it couldn't use" {
  with_server(levels: [], () => {
    send_sigterm()
    since = checkpoint()
    start([
      each(
        "GAUGE_TOKENS=obidos:{token_of("obidos")}",
        "GAUGE_TOKENS=manaus:{token_of("ana")}",
        "BOAT_TOKENS=Boa Viagem:{token_of("ana")}",
      ),
    ])
    expect since.exit_codes() == [2]
  })
}
