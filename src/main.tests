// These tests run the real main on a simulated network, disk and clock, which starts just after
// 09:00 UTC on 2027-03-01.
import tasks
import server/scenarios {
  checkpoint, close, move_clock, power_loss, send_sigterm, set_disk_fault, start, stored_rows, wait,
  write_bytes,
}
import ./grid
import ./public_address { OnePublicAddress }
import ./unread { Replies, Unread }

with scenarios

const boats = ["ana", "bela", "cida"]
const other_boats = ["bo", "cy", "di", "eva"]
const gauges = ["manaus", "itacoatiara"]

// The landings are along one row of cells, whose centers are 0.0005 degrees apart.
const river_file = """
  \{
    "gauges": \{
      "manaus": \{"latitude": -3.14, "longitude": -60.03},
      "itacoatiara": \{"latitude": -3.15, "longitude": -58.44}
    },
    "landings": \{
      "west": \{"latitude": -3.00075, "longitude": -60.00225},
      "east": \{"latitude": -3.00075, "longitude": -60.00075},
      "twelfth": \{"latitude": -3.00075, "longitude": -59.99675},
      "far": \{"latitude": -3.00075, "longitude": -59.99025}
    }
  }
  """

fn token_of(name: Str) -> Text { "0123456789abcdef-{name}" }

fn token_list(names: [Str]) -> Text { names.map(name => "{name}:{token_of(name)}").join(",") }

fn with_server(program: concurrent fn() -> u8 = main, river: Str = river_file, scene: fn()) {
  scenarios.run(
    program,
    settings: [
      "--listen",
      "127.0.0.1:8090",
      "--river",
      "river.json",
      "BOAT_TOKENS={token_list(boats)},{token_list(other_boats)}",
      "GAUGE_TOKENS={token_list(gauges)}",
    ],
    files: [("river.json", river)],
    scene,
  )
}

// Sends a request on the named connection, which stays open. Returns the reply, which is empty if
// there wasn't one.
fn send(connection: Str, request: Str) -> Text {
  write_bytes(connection, "{request}\n", 10s).bytes().utf8_lossy().trim_end()
}

// Signs in a boat or a gauge, on a connection that has its name.
fn sign_in(name: Str) {
  role = if gauges.has(name) { "GAUGE" } else { "BOAT" }
  expect send(name, "{role} {token_of(name)}") == "OK 0"
}

// Reports a level for a time of day or a date, as in "03-01T09:00".
fn report_level(gauge: Str, time: Str, height: Str) {
  expect send(gauge, "LEVEL 2027-{time}:00Z {height}") == "OK 0"
}

// Starts the server with everyone signed in, and with these times and heights reported at Manaus.
fn with_levels(reports: [(Str, Str)], scene: fn()) {
  with_server(() => {
    for name in ["manaus", "ana", "bela", "cida"] { sign_in(name) }
    for (time, height) in reports { report_level("manaus", time, height) }
    scene()
  })
}

fn with_steady_river(scene: fn()) {
  with_levels([("02-28T00:00", "20"), ("03-01T09:00", "20")], scene)
}

// Builds the upload of a boat that sounds one cell after another, from the west landing eastward.
fn eastward(time: Str, depths: [Int]) -> Text {
  var request = "UPLOAD {depths.size}"
  for step, depth in depths {
    longitude = grid.Degrees.units(-60_002_250_000 + 500_000 * step)
    request.add("\n2027-{time}:00Z -3.00075 {longitude} {depth}")
  }

  request
}

fn sail_east(boat: Str, time: Str, depths: [Int]) {
  expect send(boat, eastward(time, depths)) == "OK 0"
}

// Returns the depth at the west landing and its two ages, or else the refusal.
fn depth_at_west() -> Text {
  send("captain", "DEPTH -3.0008 -60.0022").trim_prefix("OK 1\n-3.00075 -60.00225 ")
}

test "only a gauge can report a level" {
  with_server(() => {
    report = "LEVEL 2027-03-01T09:00:00Z 21.50"
    expect send("stranger", report) == "ERR denied"
    sign_in("ana")
    expect send("ana", report) == "ERR denied"
    sign_in("manaus")
    expect send("manaus", report) == "OK 0"
  })
}

test "only a boat can upload soundings" {
  with_server(() => {
    sign_in("manaus")
    upload = "UPLOAD 1\n2027-03-01T09:00:00Z -3 -60 5"
    for stranger in ["manaus", "captain"] { expect send(stranger, upload) == "ERR denied" }
    sign_in("ana")
    expect send("ana", upload) == "OK 0"
  })
}

test "a wrong token or a line that isn't a command closes the connection" {
  with_server(() => {
    (line, expected) = each(
      ("BOAT guess", "ERR token\n"),
      ("GAUGE {token_of("ana")}", "ERR token\n"),
      ("UPLOAD 5001", "ERR unknown\n"),
      ("HELLO", "ERR unknown\n"),
      ("x".repeat(513), "ERR unknown\n"),
    )
    reply = write_bytes("stranger", "{line}\nBOAT {token_of("ana")}\n", 1s)
    expect reply.bytes() == expected
    expect reply.is_closed()
  })
}

fn main_on_the_internet() -> u8 {
  with Net = OnePublicAddress {} { main() }
}

// A wrong token closes the connection, so it takes the limit on guesses to leave one open.
test "a sign-in that's put off ends the one before it" {
  (name, report) = each(
    ("ana", "UPLOAD 1\n2027-03-01T09:00:00Z -3 -60 5"),
    ("manaus", "LEVEL 2027-03-01T09:00:00Z 21.50"),
  )
  with_server(program: main_on_the_internet, () => {
    sign_in(name)
    for i in 0..40 { _ = send("guesser-{i}", "BOAT guess") }
    expect send(name, "BOAT guess") == "ERR busy"
    expect send(name, report) == "ERR denied"
  })
}

test "a level that can't be saved isn't confirmed" {
  with_server(() => {
    sign_in("manaus")
    set_disk_fault(:full)
    expect send("manaus", "LEVEL 2027-03-01T09:00:00Z 21.50") == "ERR down"
  })
}

test "a shutdown doesn't wait for an idle client" {
  with_server(() => {
    sign_in("ana")
    since = checkpoint()
    send_sigterm()
    expect since.exit_codes() == [0]
    elapsed_ms = checkpoint().at - since.at
    expect elapsed_ms < 1000
  })
}

test "the server doesn't start with tokens that it couldn't use" {
  with_server(() => {
    send_sigterm()
    since = checkpoint()
    start([
      each(
        "GAUGE_TOKENS=obidos:{token_of("obidos")}",
        "GAUGE_TOKENS=manaus:{token_of("ana")}",
        "BOAT_TOKENS=Boa Viagem:{token_of("ana")}",
      ),
    ])
    expect since.exit_codes() == [2]
  })
}

fn route_depth(to: Str = "east") -> Text {
  lines = send("captain", "ROUTE west {to}").lines().map(line => Text(line))
  lines.get(1) else lines[0]
}

// This runs many times, each with a different fault inside `simulate`: a crash, a power loss, a
// full disk or a failed sync, at each write and sync in turn.
test "whatever fails, an upload is saved whole or not at all, and a confirmed one is kept" {
  with_steady_river(() => {
    sail_east("ana", "03-01T08:00", [6, 6, 6])
    reply = simulate(() => send("bela", eastward("03-01T09:00", [2, 6, 6, 6])))

    power_loss()
    start([])
    depth = route_depth()
    was_dropped = depth == "ERR unmeasured" and depth_at_west().starts_with("6.00 ")
    expect depth == "depth 2.00" or (was_dropped and reply != "OK 0")
  })
}

test "whatever fails, a confirmed level is kept" {
  with_steady_river(() => {
    sail_east("ana", "02-28T00:00", [6, 6, 6, 6])
    reply = simulate(() => send("manaus", "LEVEL 2027-03-01T09:00:00Z 19"))

    power_loss()
    start([])
    depth = route_depth()
    expect depth == "depth 5.00" or (depth == "depth 6.00" and reply != "OK 0")
  })
}

test "what a stranger reads doesn't depend on a boat's name or token, and no token is logged" {
  (boat, token) = each(("ana", token_of("ana")), ("zelia", "fedcba9876543210-another"))
  with_steady_river(() => {
    send_sigterm()
    since = checkpoint()
    start(["BOAT_TOKENS={boat}:{token}"])
    expect send("boat", "BOAT {token}") == "OK 0"
    sail_east("boat", "03-01T08:00", [6])

    cell = "-3.00075 -60.00225 6.00 1h00m 1h00m"
    replies: List<(Text, Text)> = [
      ("ROUTE west west", "OK 4\ndepth 6.00\nshallowest {cell}\nstalest {cell}\nvia {cell}"),
      ("ROUTE west east", "ERR unmeasured"),
      ("DEPTH -3.00075 -60.00225", "OK 1\n{cell}"),
      ("GAUGES", "OK 2\nmanaus 20.00 0h00m\nitacoatiara silent"),
      ("BOATS", "ERR denied"),
      ("UPLOAD 0", "ERR denied"),
      ("BOAT ana", "ERR token"),
      ("BOAT 0123456789abcdef-", "ERR token"),
    ]
    for i, (request, reply) in replies { expect send("stranger-{i}", request) == reply }
    expect since.places_reached(token).is_empty()
  })
}

// `west` is in the first cell of the south row, and `east` in its twelfth.
const two_rows_file = """
  \{
    "gauges": \{
      "manaus": \{"latitude": -3.14, "longitude": -60.03},
      "itacoatiara": \{"latitude": -3.15, "longitude": -58.44}
    },
    "landings": \{
      "west": \{"latitude": -3.1402, "longitude": -60.0201},
      "east": \{"latitude": -3.1403, "longitude": -60.0144}
    }
  }
  """

data Found { position: Text, depth: Text, hours_ago: Int }

fn south(step: Int, depth: Str = "5", hours_ago: Int = 2) -> Found {
  longitude = grid.Degrees.units(-60_020_000_000 + 500_000 * step)
  Found { position: "-3.14025 {longitude}", depth, hours_ago }
}

const nine_o_clock = Moment.from_seconds(1_803_891_600)

fn upload_as(boat: Str, found: [Found]) {
  lines = found.map(it => "{nine_o_clock - 1h * it.hours_ago} {it.position} {it.depth}")
  expect send(boat, "UPLOAD {lines.size}\n{lines.join("\n")}") == "OK 0"
}

// ## Replies that aren't read

// This has room for two of the long routes below, and not for three.
fn main_with_little_room() -> u8 {
  with Unread = Replies.new(max_bytes: 1_000_000) { main() }
}

const long_route_lines = 10_004

fn with_long_route(scene: fn()) {
  river = two_rows_file
    .replace("-60.0144", "-55.0205")
    .replace("-60.03", "-58.9")
    .replace("-58.44", "-56.1")
  with_server(program: main_with_little_room, river, () => {
    for name in ["manaus", "itacoatiara", "ana"] { sign_in(name) }
    for gauge in gauges { report_level(gauge, "03-01T09:00", "20") }
    for half in List.filled_by(10_000, step => south(step)).chunks(5_000) { upload_as("ana", half) }
    scene()
  })
}

// Asks for the long route, and doesn't read the reply.
fn ask_and_stall(connection: Str) {
  expect write_bytes(connection, "ROUTE west east\n", 0s).bytes().is_empty()
  wait(100ms)
}

// Whether the whole route comes, on a connection that stays open.
fn reads_route(connection: Str, request: Str = "") -> Bool {
  reply = write_bytes(connection, request, 10s)
  reply.bytes().utf8_lossy().lines().size == long_route_lines and not reply.is_closed()
}

test "a reply waits for its client while there's room, and frees its room when it's read or left" {
  with_long_route(() => {
    for name in ["first", "second"] { ask_and_stall(name) }
    wait(50s)
    expect reads_route("first") and reads_route("second")

    for name in ["third", "fourth"] { ask_and_stall(name) }
    close("third")
    expect reads_route("fifth", "ROUTE west east\n") and reads_route("fourth")
  })
}

test "with no room, a long reply is refused until a client has stalled, and then takes its place" {
  with_long_route(() => {
    for name in ["first", "second"] { ask_and_stall(name) }
    expect send("third", "ROUTE west east") == "ERR busy"
    expect send("third", "DEPTH -3.14025 -60.02").starts_with("OK 1\n")
    wait(2s)
    expect reads_route("third", "ROUTE west east\n")
    expect not reads_route("first") and reads_route("second")
  })
}

test "a stranger's reply gives way to a boat's at once, and a boat's never does to a stranger's" {
  with_long_route(() => {
    sign_in("bela")
    for name in ["first", "second", "ana", "bela"] { ask_and_stall(name) }
    wait(10s)
    expect send("third", "ROUTE west east") == "ERR busy"
    expect reads_route("ana") and reads_route("bela")
  })
}
