// These tests run the real main on a simulated network, disk and clock, which starts just after
// 09:00 UTC on 2027-03-01.
import server/scenarios { checkpoint, move_clock, send_sigterm, set_disk_fault, start, write_bytes }

with scenarios

const boats = ["ana", "bela", "cida"]
const gauges = ["manaus", "itacoatiara"]

// The three landings are along one row of cells, whose centers are 0.0005 degrees apart.
const river_file = """
  \{
    "gauges": \{
      "manaus": \{"latitude": -3.14, "longitude": -60.03},
      "itacoatiara": \{"latitude": -3.15, "longitude": -58.44}
    },
    "landings": \{
      "west": \{"latitude": -3.00075, "longitude": -60.00225},
      "east": \{"latitude": -3.00075, "longitude": -60.00075},
      "far": \{"latitude": -3.00075, "longitude": -59.99025}
    }
  }
  """

fn token_of(name: Str) -> Text { "0123456789abcdef-{name}" }

fn token_list(names: [Str]) -> Text { names.map(name => "{name}:{token_of(name)}").join(",") }

fn with_server(scene: fn()) {
  scenarios.run(
    main,
    settings: [
      "--listen",
      "127.0.0.1:8090",
      "--river",
      "river.json",
      "BOAT_TOKENS={token_list(boats)}",
      "GAUGE_TOKENS={token_list(gauges)}",
    ],
    files: [("river.json", river_file)],
    scene,
  )
}

// Sends a request on the named connection, which stays open. Returns the reply, which is empty if
// there wasn't one.
fn send(connection: Str, request: Str) -> Text {
  write_bytes(connection, "{request}\n", 10s).bytes().utf8_lossy().trim_end()
}

// Signs in a boat or a gauge, on a connection that has its name.
fn sign_in(name: Str) {
  role = if gauges.has(name) { "GAUGE" } else { "BOAT" }
  expect send(name, "{role} {token_of(name)}") == "OK 0"
}

test "anyone can list the landings" {
  with_server(() => {
    expect send("captain", "LANDINGS") == """
      OK 3
      west -3.00075 -60.00225
      east -3.00075 -60.00075
      far -3.00075 -59.99025
      """
  })
}

test "only a gauge can report a level" {
  with_server(() => {
    report = "LEVEL 2027-03-01T09:00:00Z 21.50"
    expect send("stranger", report) == "ERR denied"
    sign_in("ana")
    expect send("ana", report) == "ERR denied"
    sign_in("manaus")
    expect send("manaus", report) == "OK 0"
  })
}

test "only a boat can upload soundings" {
  with_server(() => {
    sign_in("manaus")
    upload = "UPLOAD 1\n2027-03-01T09:00:00Z -3 -60 5"
    for stranger in ["manaus", "captain"] { expect send(stranger, upload) == "ERR denied" }
    sign_in("ana")
    expect send("ana", upload) == "OK 0"
  })
}

test "an upload's reply lists the lines that were skipped" {
  with_server(() => {
    sign_in("ana")
    upload = """
      UPLOAD 10
      2027-03-01T09:04:00Z -3.123456789 -60 5
      2027-03-01T09:06:00Z -3 -60 5
      2027-02-15T09:09:59Z -3 -60 5
      2027-02-15T09:10:00Z -3 -60 0
      2027-03-01T09:00:00Z 0 0 5
      2027-03-01T09:00:00Z -91 -60 5
      2027-03-01T09:00:00Z -3 -60 -0.01
      2027-03-01T09:00:00Z -3 -60 200.01
      2027-03-01T09:00:00Z -3 -60
      LANDINGS
      """
    expect send("ana", upload)
      == "OK 8\n2 future\n3 expired\n5 no_gauge\n6 bad\n7 bad\n8 bad\n9 bad\n10 bad"
    expect send("ana", "UPLOAD 0") == "OK 0"
  })
}

test "a level that can't be right is refused, and the gauge can go on" {
  with_server(() => {
    sign_in("manaus")
    expect send("manaus", "LEVEL 2027-03-01T09:06:00Z 21.50") == "ERR future"
    expect send("manaus", "LEVEL 2027-01-30T09:00:00Z 21.50") == "ERR expired"
    expect send("manaus", "LEVEL yesterday 21.50") == "ERR bad"
    expect send("manaus", "LEVEL 2027-03-01T09:00:00Z 500.01") == "ERR bad"
    expect send("manaus", "LEVEL 2027-03-01T05:04:00-04:00 -0.5") == "OK 0"
  })
}

test "a mistyped level is refused, a corrected one replaces the first, and an old one goes silent" {
  with_server(() => {
    sign_in("manaus")
    expect send("manaus", "LEVEL 2027-03-01T07:30:00Z 21.50") == "OK 0"
    expect send("manaus", "LEVEL 2027-03-01T08:00:00Z 31.50") == "ERR jump"
    expect send("manaus", "LEVEL 2027-03-01T07:00:00Z 2.15") == "ERR jump"
    expect send("manaus", "LEVEL 2027-03-01T07:30:00Z 12.50") == "OK 0"
    expect send("captain", "GAUGES") == "OK 2\nmanaus 12.50 1h30m\nitacoatiara silent"

    move_clock(47h)
    expect send("captain", "GAUGES") == "OK 2\nmanaus silent\nitacoatiara silent"
  })
}

test "a wrong token or a line that isn't a command closes the connection" {
  with_server(() => {
    (line, expected) = each(
      ("BOAT guess", "ERR token\n"),
      ("GAUGE {token_of("ana")}", "ERR token\n"),
      ("UPLOAD 5001", "ERR unknown\n"),
      ("HELLO", "ERR unknown\n"),
      ("x".repeat(513), "ERR unknown\n"),
    )
    reply = write_bytes("stranger", "{line}\nBOAT {token_of("ana")}\n", 1s)
    expect reply.bytes() == expected
    expect reply.is_closed()
  })
}

test "a level that can't be saved isn't confirmed" {
  with_server(() => {
    sign_in("manaus")
    set_disk_fault(:full)
    expect send("manaus", "LEVEL 2027-03-01T09:00:00Z 21.50") == "ERR down"
  })
}

test "a shutdown doesn't wait for an idle client" {
  with_server(() => {
    sign_in("ana")
    since = checkpoint()
    send_sigterm()
    expect since.exit_codes() == [0]
    elapsed_ms = checkpoint().at - since.at
    expect elapsed_ms < 1000
  })
}

test "the server doesn't start with tokens that it couldn't use" {
  with_server(() => {
    send_sigterm()
    since = checkpoint()
    start([
      each(
        "GAUGE_TOKENS=obidos:{token_of("obidos")}",
        "GAUGE_TOKENS=manaus:{token_of("ana")}",
        "BOAT_TOKENS=Boa Viagem:{token_of("ana")}",
      ),
    ])
    expect since.exit_codes() == [2]
  })
}
