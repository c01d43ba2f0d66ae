// These tests run the real main on a simulated network, disk and clock, which starts just after
// 09:00 UTC on 2027-03-01.
import tasks
import server/scenarios {
  checkpoint, close, move_clock, power_loss, send_sigterm, set_disk_fault, start, stored_rows, wait,
  write_bytes,
}
import ./grid
import ./public_address { OnePublicAddress }
import ./unread { Replies, Unread }

with scenarios

const boats = ["ana", "bela", "cida"]
const other_boats = ["bo", "cy", "di", "eva"]
const gauges = ["manaus", "itacoatiara"]

// The landings are along one row of cells, whose centers are 0.0005 degrees apart.
const river_file = """
  \{
    "gauges": \{
      "manaus": \{"latitude": -3.14, "longitude": -60.03},
      "itacoatiara": \{"latitude": -3.15, "longitude": -58.44}
    },
    "landings": \{
      "west": \{"latitude": -3.00075, "longitude": -60.00225},
      "east": \{"latitude": -3.00075, "longitude": -60.00075},
      "twelfth": \{"latitude": -3.00075, "longitude": -59.99675},
      "far": \{"latitude": -3.00075, "longitude": -59.99025}
    }
  }
  """

fn token_of(name: Str) -> Text { "0123456789abcdef-{name}" }

fn token_list(names: [Str]) -> Text { names.map(name => "{name}:{token_of(name)}").join(",") }

fn with_server(program: concurrent fn() -> u8 = main, river: Str = river_file, scene: fn()) {
  scenarios.run(
    program,
    settings: [
      "--listen",
      "127.0.0.1:8090",
      "--river",
      "river.json",
      "BOAT_TOKENS={token_list(boats)},{token_list(other_boats)}",
      "GAUGE_TOKENS={token_list(gauges)}",
    ],
    files: [("river.json", river)],
    scene,
  )
}

// Sends a request on the named connection, which stays open. Returns the reply, which is empty if
// there wasn't one.
fn send(connection: Str, request: Str) -> Text {
  write_bytes(connection, "{request}\n", 10s).bytes().utf8_lossy().trim_end()
}

// Signs in a boat or a gauge, on a connection that has its name.
fn sign_in(name: Str) {
  role = if gauges.has(name) { "GAUGE" } else { "BOAT" }
  expect send(name, "{role} {token_of(name)}") == "OK 0"
}

// Reports a level for a time of day or a date, as in "03-01T09:00".
fn report_level(gauge: Str, time: Str, height: Str) {
  expect send(gauge, "LEVEL 2027-{time}:00Z {height}") == "OK 0"
}

// Starts the server with everyone signed in, and with these times and heights reported at Manaus.
fn with_levels(reports: [(Str, Str)], scene: fn()) {
  with_server(() => {
    for name in ["manaus", "ana", "bela", "cida"] { sign_in(name) }
    for (time, height) in reports { report_level("manaus", time, height) }
    scene()
  })
}

fn with_steady_river(scene: fn()) {
  with_levels([("02-28T00:00", "20"), ("03-01T09:00", "20")], scene)
}

// Builds the upload of a boat that sounds one cell after another, from the west landing eastward.
fn eastward(time: Str, depths: [Int]) -> Text {
  var request = "UPLOAD {depths.size}"
  for step, depth in depths {
    longitude = grid.Degrees.units(-60_002_250_000 + 500_000 * step)
    request.add("\n2027-{time}:00Z -3.00075 {longitude} {depth}")
  }

  request
}

fn sail_east(boat: Str, time: Str, depths: [Int]) {
  expect send(boat, eastward(time, depths)) == "OK 0"
}

// Returns the depth at the west landing and its two ages, or else the refusal.
fn depth_at_west() -> Text {
  send("captain", "DEPTH -3.0008 -60.0022").trim_prefix("OK 1\n-3.00075 -60.00225 ")
}

test "only a gauge can report a level" {
  with_server(() => {
    report = "LEVEL 2027-03-01T09:00:00Z 21.50"
    expect send("stranger", report) == "ERR denied"
    sign_in("ana")
    expect send("ana", report) == "ERR denied"
    sign_in("manaus")
    expect send("manaus", report) == "OK 0"
  })
}

test "only a boat can upload soundings" {
  with_server(() => {
    sign_in("manaus")
    upload = "UPLOAD 1\n2027-03-01T09:00:00Z -3 -60 5"
    for stranger in ["manaus", "captain"] { expect send(stranger, upload) == "ERR denied" }
    sign_in("ana")
    expect send("ana", upload) == "OK 0"
  })
}

test "a wrong token or a line that isn't a command closes the connection" {
  with_server(() => {
    (line, expected) = each(
      ("BOAT guess", "ERR token\n"),
      ("GAUGE {token_of("ana")}", "ERR token\n"),
      ("UPLOAD 5001", "ERR unknown\n"),
      ("HELLO", "ERR unknown\n"),
      ("x".repeat(513), "ERR unknown\n"),
    )
    reply = write_bytes("stranger", "{line}\nBOAT {token_of("ana")}\n", 1s)
    expect reply.bytes() == expected
    expect reply.is_closed()
  })
}

fn main_on_the_internet() -> u8 {
  with Net = OnePublicAddress {} { main() }
}

// A wrong token closes the connection, so it takes the limit on guesses to leave one open.
test "a sign-in that's put off ends the one before it" {
  (name, report) = each(
    ("ana", "UPLOAD 1\n2027-03-01T09:00:00Z -3 -60 5"),
    ("manaus", "LEVEL 2027-03-01T09:00:00Z 21.50"),
  )
  with_server(program: main_on_the_internet, () => {
    sign_in(name)
    for i in 0..40 { _ = send("guesser-{i}", "BOAT guess") }
    expect send(name, "BOAT guess") == "ERR busy"
    expect send(name, report) == "ERR denied"
  })
}

test "a level that can't be saved isn't confirmed" {
  with_server(() => {
    sign_in("manaus")
    set_disk_fault(:full)
    expect send("manaus", "LEVEL 2027-03-01T09:00:00Z 21.50") == "ERR down"
  })
}

test "a shutdown doesn't wait for an idle client" {
  with_server(() => {
    sign_in("ana")
    since = checkpoint()
    send_sigterm()
    expect since.exit_codes() == [0]
    elapsed_ms = checkpoint().at - since.at
    expect elapsed_ms < 1000
  })
}

test "the server doesn't start with tokens that it couldn't use" {
  with_server(() => {
    send_sigterm()
    since = checkpoint()
    start([
      each(
        "GAUGE_TOKENS=obidos:{token_of("obidos")}",
        "GAUGE_TOKENS=manaus:{token_of("ana")}",
        "BOAT_TOKENS=Boa Viagem:{token_of("ana")}",
      ),
    ])
    expect since.exit_codes() == [2]
  })
}

fn route_depth(to: Str = "east") -> Text {
  lines = send("captain", "ROUTE west {to}").lines().map(line => Text(line))
  lines.get(1) else lines[0]
}

// This runs many times, each with a different fault inside `simulate`: a crash, a power loss, a
// full disk or a failed sync, at each write and sync in turn.
test "whatever fails, an upload is saved whole or not at all, and a confirmed one is kept" {
  with_steady_river(() => {
    sail_east("ana", "03-01T08:00", [6, 6, 6])
    reply = simulate(() => send("bela", eastward("03-01T09:00", [2, 6, 6, 6])))

    power_loss()
    start([])
    depth = route_depth()
    was_dropped = depth == "ERR unmeasured" and depth_at_west().starts_with("6.00 ")
    expect depth == "depth 2.00" or (was_dropped and reply != "OK 0")
  })
}

test "whatever fails, a confirmed level is kept" {
  with_steady_river(() => {
    sail_east("ana", "02-28T00:00", [6, 6, 6, 6])
    reply = simulate(() => send("manaus", "LEVEL 2027-03-01T09:00:00Z 19"))

    power_loss()
    start([])
    depth = route_depth()
    expect depth == "depth 5.00" or (depth == "depth 6.00" and reply != "OK 0")
  })
}

test "what a stranger reads doesn't depend on a boat's name or token, and no token is logged" {
  (boat, token) = each(("ana", token_of("ana")), ("zelia", "fedcba9876543210-another"))
  with_steady_river(() => {
    send_sigterm()
    since = checkpoint()
    start(["BOAT_TOKENS={boat}:{token}"])
    expect send("boat", "BOAT {token}") == "OK 0"
    sail_east("boat", "03-01T08:00", [6])

    cell = "-3.00075 -60.00225 6.00 1h00m 1h00m"
    replies: List<(Text, Text)> = [
      ("ROUTE west west", "OK 4\ndepth 6.00\nshallowest {cell}\nstalest {cell}\nvia {cell}"),
      ("ROUTE west east", "ERR unmeasured"),
      ("DEPTH -3.00075 -60.00225", "OK 1\n{cell}"),
      ("GAUGES", "OK 2\nmanaus 20.00 0h00m\nitacoatiara silent"),
      ("BOATS", "ERR denied"),
      ("UPLOAD 0", "ERR denied"),
      ("BOAT ana", "ERR token"),
      ("BOAT 0123456789abcdef-", "ERR token"),
    ]
    for i, (request, reply) in replies { expect send("stranger-{i}", request) == reply }
    expect since.places_reached(token).is_empty()
  })
}

// ## Plans

// `west` is in the first cell of the south row, and `east` in its twelfth.
const two_rows_file = """
  \{
    "gauges": \{
      "manaus": \{"latitude": -3.14, "longitude": -60.03},
      "itacoatiara": \{"latitude": -3.15, "longitude": -58.44}
    },
    "landings": \{
      "west": \{"latitude": -3.1402, "longitude": -60.0201},
      "east": \{"latitude": -3.1403, "longitude": -60.0144}
    }
  }
  """

data Found { position: Text, depth: Text, hours_ago: Int }

fn south(step: Int, depth: Str = "5", hours_ago: Int = 2) -> Found {
  longitude = grid.Degrees.units(-60_020_000_000 + 500_000 * step)
  Found { position: "-3.14025 {longitude}", depth, hours_ago }
}

fn middle(step: Int, depth: Str = "5") -> Found {
  longitude = grid.Degrees.units(-60_019_750_000 + 500_000 * step)
  Found { position: "-3.13975 {longitude}", depth, hours_ago: 2 }
}

// The twelve cells from `west` to `east` at 5 m, but for these soundings, which may add others.
fn south_row(changes: [Found]) -> List<Found> {
  usual = List.filled_by(12, step => south(step))
  usual.filter(it => not changes.any(change => change.position == it.position)) + changes
}

const nine_o_clock = Moment.from_seconds(1_803_891_600)

fn upload_as(boat: Str, found: [Found]) {
  lines = found.map(it => "{nine_o_clock - 1h * it.hours_ago} {it.position} {it.depth}")
  expect send(boat, "UPLOAD {lines.size}\n{lines.join("\n")}") == "OK 0"
}

// The river has stood at 20 m for five days, and Ana has made these soundings.
fn with_soundings(found: [Found], scene: fn()) {
  with_server(river: two_rows_file, () => {
    for name in ["manaus", "ana"] { sign_in(name) }
    for days_ago in reverse 0..=5 {
      expect send("manaus", "LEVEL {nine_o_clock - 24h * days_ago} 20.00") == "OK 0"
    }

    upload_as("ana", found)
    scene()
  })
}

fn plan(words: Str) -> Text { send("captain", "PLAN {words}") }

// Returns a plan's depth, distance and legs.
fn legs_of(words: Str) -> List<Text> {
  lines = plan(words).lines().map(line => Text(line))
  expect lines[0] == "OK {lines.size - 1}"
  lines[1..3] + lines[6..]
}

test "a captain gets a plan, its shallowest spot and the age of its evidence" {
  with_soundings(south_row([south(6, "3.20"), south(3, hours_ago: 30)]), () => {
    expect plan("west east 3.20") == """
      OK 6
      depth 3.20
      distance 610
      shallowest -3.14025 -60.01700 3.20 2h00m 2h00m
      stalest -3.14025 -60.01850 5.00 30h00m 30h00m
      start -3.14025 -60.02000
      leg -3.14025 -60.01450 090 610 3.20
      """
    expect legs_of("east west 3.20")
      == ["depth 3.20", "distance 610", "leg -3.14025 -60.02000 270 610 3.20"]
    expect plan("west east 3.21") == "ERR shallow -3.14025 -60.01700 3.20 2h00m 2h00m"
  })
}

test "a bar that has dried out is too shallow for a plan" {
  with_soundings(south_row([south(6, "0"), south(3, hours_ago: 30)]), () => {
    expect send("captain", "ROUTE west east") == "ERR dry"
    expect plan("west east 1") == "ERR shallow -3.14025 -60.01700 0.00 2h00m 2h00m"
  })
}

test "a plan's values are checked before its landings" {
  with_soundings(south_row([]), () => {
    for words in [
      "west east 0",
      "west east 200.01",
      "west east 3 0",
      "west east 3 337",
      "west east 3 1.5",
      "west 91,0 3",
      "nowhere east 0",
      "nowhere 0,181 3",
      "nowhere east 3 x",
      "west -3.14, 3",
      "west -3.14,-60,0 3",
      "west east 3.001",
    ] {
      expect plan(words) == "ERR bad"
    }

    for words in ["nowhere east 3", "west -3.14 3"] { expect plan(words) == "ERR no_landing" }
    expect legs_of("west east 0.01 336")[0] == "depth 5.00"
    expect plan("west west 200 1") == "ERR shallow -3.14025 -60.02000 5.00 2h00m 2h00m"
    expect plan(each("west east", "west east 3 336 100 1")) == "ERR unknown"
  })
}

const around_the_shoal: List<Text> = [
  "depth 5.00",
  "distance 654",
  "leg -3.14025 -60.01750 090 277 5.00",
  "leg -3.13975 -60.01725 027 62 5.00",
  "leg -3.14025 -60.01600 112 149 5.00",
  "leg -3.14025 -60.01450 090 166 5.00",
]

test "a plan crosses a shoal that's deep enough, though a route goes around it" {
  with_soundings(south_row([south(6, "4"), middle(5), middle(6)]), () => {
    expect route_depth() == "depth 5.00"
    expect legs_of("west east 4")
      == ["depth 4.00", "distance 610", "leg -3.14025 -60.01450 090 610 4.00"]
    expect legs_of("west east 4.01") == around_the_shoal
  })
}

test "no leg cuts across a shoal that the way goes around, even if it's usable" {
  with_soundings(south_row([south(6, "2"), middle(5), middle(6)]), () => {
    expect legs_of("west east 1.50") == around_the_shoal
  })
}

test "a leg runs along the edge of a cell only if that's as deep as the way" {
  bend: List<Text> = [
    "distance 124",
    "leg -3.13975 -60.01975 027 62 5.00",
    "leg -3.13925 -60.02000 333 62 5.00",
  ]
  straight: List<Text> = ["distance 111", "leg -3.13925 -60.02000 000 111 5.00"]
  (depth_beside, expected) = each(("", bend), ("4", bend), ("5", straight))
  north = Found { position: "-3.13925 -60.02000", depth: "5", hours_ago: 2 }
  var found: List<Found> = [south(0), middle(0), north]
  if depth_beside != "" { found.push(middle(-1, depth_beside)) }
  with_soundings(found, () => {
    expect legs_of("west -3.1392,-60.0201 3") == ["depth 5.00"] + expected
  })
}

test "a plan uses only cells that were sounded within the hours allowed" {
  with_soundings(south_row([south(3, hours_ago: 30)]), () => {
    expect legs_of("west east 3 31")
      == ["depth 5.00", "distance 610", "leg -3.14025 -60.01450 090 610 5.00"]
    expect plan("west east 3 30") == "ERR stale -3.14025 -60.01850 5.00 30h00m 30h00m"
  })
}

test "a shoal still counts when it's older than the hours allowed" {
  with_soundings(south_row([south(3, hours_ago: 30)]) + [south(6, "2", 100)], () => {
    for hours in [31, 30] {
      expect plan("west east 3 {hours}") == "ERR shallow -3.14025 -60.01700 2.00 100h00m 2h00m"
    }

    // What's too old is the last visit, and not the sounding that gives the depth.
    expect legs_of("west east 2 31")[0] == "depth 2.00"
  })
}

test "without hours, a plan uses every sounding until it expires" {
  with_soundings(south_row([south(3, hours_ago: 335)]), () => {
    expect plan("west east 0.01 335").starts_with("ERR stale -3.14025 -60.01850 ")
    move_clock(59m)
    expect legs_of("west east 0.01").size == 3
    move_clock(1m)
    expect plan("west east 0.01") == "ERR unmeasured -3.14025 -60.01900"
  })
}

test "a captain is told where the measured water ends" {
  with_soundings(south_row([]).filter(it => it != south(7)), () => {
    expect plan("west east 3") == "ERR unmeasured -3.14025 -60.01700"
    expect plan("east west 3") == "ERR unmeasured -3.14025 -60.01600"
    expect plan("-3.1402,-60.0166 east 3") == "ERR unmeasured -3.14025 -60.01650"
    expect plan("west 90,180 3") == "ERR unmeasured -3.14025 -60.01700"
    expect send("captain", "ROUTE west east") == "ERR unmeasured"

    cell = "-3.14025 -60.02000 5.00 2h00m 2h00m"
    expect plan("west west 3")
      == "OK 5\ndepth 5.00\ndistance 0\nshallowest {cell}\nstalest {cell}\nstart -3.14025 -60.02000"
  })
}

test "a long reach is planned in legs of 100 cells" {
  with_soundings(List.filled_by(250, step => south(step)), () => {
    expect legs_of("west -3.14025,-59.8955 3") == [
      "depth 5.00",
      "distance 13799",
      "leg -3.14025 -59.97000 090 5542 5.00",
      "leg -3.14025 -59.92000 090 5542 5.00",
      "leg -3.14025 -59.89550 090 2715 5.00",
    ]
  })
}

test "a plan that's refused leaves the connection open" {
  with_soundings(south_row([]), () => {
    reply = write_bytes("captain", "PLAN west 0,0 3\nPLAN west west 6\nPLAN west west 3 2\n", 10s)
    expect reply.bytes().utf8_lossy() == """
      ERR unmeasured -3.14025 -60.01450
      ERR shallow -3.14025 -60.02000 5.00 2h00m 2h00m
      ERR stale -3.14025 -60.02000 5.00 2h00m 2h00m

      """
    expect not reply.is_closed()
  })
}

test "a plan that's made during an upload shows all of it or none" {
  with_soundings(south_row([]), () => {
    shoals = [3, 9].map(step => "2027-03-01T09:00:00Z {south(step).position} {4 - step / 9}")
    simulate(only: [], () => {
      _ = tasks.map_index(3, i => {
        if i == 1 {
          expect send("ana", "UPLOAD 2\n{shoals.join("\n")}") == "OK 0"
        } else {
          expect send("captain-{i}", "PLAN west east 3").lines()[1] is "depth 5.00" | "depth 3.00"
        }
      })
    })

    expect legs_of("west east 3")[0] == "depth 3.00"
  })
}

// ## Joining short legs

// A leg from `west` to the cell two rows north of it runs along the edge of `middle(-1)`.
fn bend() -> List<Found> {
  [south(0), middle(0), Found { position: "-3.13925 -60.02000", depth: "5", hours_ago: 2 }]
}

const around_the_bend: List<Text> = [
  "depth 5.00",
  "distance 124",
  "leg -3.13975 -60.01975 027 62 5.00",
  "leg -3.13925 -60.02000 333 62 5.00",
]

test "a plan's depth, shallowest and stalest cells are those of its joined legs" {
  with_soundings(bend() + [Found { ..middle(-1, "4"), hours_ago: 30 }], () => {
    for shortest in [63, 1_000] {
      expect plan("west -3.1392,-60.0201 3 336 {shortest}") == """
        OK 6
        depth 4.00
        distance 111
        shallowest -3.13975 -60.02025 4.00 30h00m 30h00m
        stalest -3.13975 -60.02025 4.00 30h00m 30h00m
        start -3.14025 -60.02000
        leg -3.13925 -60.02000 000 111 4.00
        """
    }

    for shortest in [62, 0] {
      expect legs_of("west -3.1392,-60.0201 3 336 {shortest}") == around_the_bend
      expect plan("west -3.1392,-60.0201 3 336 {shortest}") == plan("west -3.1392,-60.0201 3")
    }
  })
}

test "a short leg isn't joined over water that's unmeasured, too shallow or too old" {
  beside: List<Found> = each([], [middle(-1, "2.99")], [Found { ..middle(-1), hours_ago: 30 }])
  with_soundings(bend() + beside, () => {
    expect legs_of("west -3.1392,-60.0201 3 30 63") == around_the_bend
  })
}

test "a short leg is joined to the one after it, and again if it's still short" {
  with_soundings(south_row([south(6, "2"), middle(5), middle(6)]), () => {
    for shortest in [100, 166] {
      expect legs_of("west east 1.50 336 {shortest}") == [
        "depth 2.00",
        "distance 609",
        "leg -3.14025 -60.01750 090 277 5.00",
        "leg -3.14025 -60.01600 090 166 2.00",
        "leg -3.14025 -60.01450 090 166 5.00",
      ]
    }

    expect legs_of("west east 1.50 336 200") == [
      "depth 2.00",
      "distance 609",
      "leg -3.14025 -60.01750 090 277 5.00",
      "leg -3.14025 -60.01450 090 332 2.00",
    ]
  })
}

test "a boat that needs more than a shoal has is never sent across it by a join" {
  with_soundings(south_row([south(6, "2"), middle(5), middle(6)]), () => {
    expect legs_of("west east 2.01 336 100") == around_the_shoal
  })
}

test "a short last leg is joined to the one before it" {
  middle_row = List.filled_by(11, step => middle(step, "4")) + [middle(11)]
  with_soundings(south_row(middle_row), () => {
    expect legs_of("west -3.13975,-60.01425 3")[2..]
      == ["leg -3.14025 -60.01450 090 610 5.00", "leg -3.13975 -60.01425 027 62 5.00"]
    expect legs_of("west -3.13975,-60.01425 3 336 100")
      == ["depth 4.00", "distance 640", "leg -3.13975 -60.01425 085 640 4.00"]
  })
}

test "a joined leg may span more than 100 steps" {
  with_soundings(List.filled_by(102, step => south(step)), () => {
    expect legs_of("west -3.14025,-59.9695 3 336 55")[2..]
      == ["leg -3.14025 -59.97000 090 5542 5.00", "leg -3.14025 -59.96950 090 55 5.00"]
    expect legs_of("west -3.14025,-59.9695 3 336 56")[2..]
      == ["leg -3.14025 -59.96950 090 5597 5.00"]
  })
}

test "a plan of one leg, or of none, isn't changed by shortest" {
  with_soundings(south_row([]), () => {
    expect legs_of("west east 3 336 1000")[2..] == ["leg -3.14025 -60.01450 090 610 5.00"]
    expect plan("west west 3 336 1000").starts_with("OK 5\n")
    expect plan("west west 3 336 1000") == plan("west west 3")
  })
}

test "a refusal isn't changed by shortest" {
  with_soundings(south_row([]).filter(it => it != south(7)), () => {
    expect plan("west east 3 336 100") == "ERR unmeasured -3.14025 -60.01700"
  })
}

test "shortest is digits alone, up to 1000, and is checked before the landings" {
  with_soundings(south_row([]), () => {
    for shortest in ["1001", "-1", "1.5", "+1", "-0", "1_0", "x", "99999999999999999999"] {
      expect plan("west east 3 336 {shortest}") == "ERR bad"
    }

    expect plan("west east 3 337 100") == "ERR bad"
    expect plan("nowhere east 3 336 1001") == "ERR bad"
    expect plan("nowhere east 3 336 100") == "ERR no_landing"
  })
}

// ## Replies that aren't read

// This has room for two of the long routes below, and not for three.
fn main_with_little_room() -> u8 {
  with Unread = Replies.new(max_bytes: 1_000_000) { main() }
}

const long_route_lines = 10_004

fn with_long_route(scene: fn()) {
  river = two_rows_file
    .replace("-60.0144", "-55.0205")
    .replace("-60.03", "-58.9")
    .replace("-58.44", "-56.1")
  with_server(program: main_with_little_room, river, () => {
    for name in ["manaus", "itacoatiara", "ana"] { sign_in(name) }
    for gauge in gauges { report_level(gauge, "03-01T09:00", "20") }
    for half in List.filled_by(10_000, step => south(step)).chunks(5_000) { upload_as("ana", half) }
    scene()
  })
}

// Asks for the long route, and doesn't read the reply.
fn ask_and_stall(connection: Str) {
  expect write_bytes(connection, "ROUTE west east\n", 0s).bytes().is_empty()
  wait(100ms)
}

// Whether the whole route comes, on a connection that stays open.
fn reads_route(connection: Str, request: Str = "") -> Bool {
  reply = write_bytes(connection, request, 10s)
  reply.bytes().utf8_lossy().lines().size == long_route_lines and not reply.is_closed()
}

test "a reply waits for its client while there's room, and frees its room when it's read or left" {
  with_long_route(() => {
    for name in ["first", "second"] { ask_and_stall(name) }
    wait(50s)
    expect reads_route("first") and reads_route("second")

    for name in ["third", "fourth"] { ask_and_stall(name) }
    close("third")
    expect reads_route("fifth", "ROUTE west east\n") and reads_route("fourth")
  })
}

test "with no room, a long reply is refused until a client has stalled, and then takes its place" {
  with_long_route(() => {
    for name in ["first", "second"] { ask_and_stall(name) }
    expect send("third", "ROUTE west east") == "ERR busy"
    expect send("third", "DEPTH -3.14025 -60.02").starts_with("OK 1\n")
    wait(2s)
    expect reads_route("third", "ROUTE west east\n")
    expect not reads_route("first") and reads_route("second")
  })
}

test "a stranger's reply gives way to a boat's at once, and a boat's never does to a stranger's" {
  with_long_route(() => {
    sign_in("bela")
    for name in ["first", "second", "ana", "bela"] { ask_and_stall(name) }
    wait(10s)
    expect send("third", "ROUTE west east") == "ERR busy"
    expect reads_route("ana") and reads_route("bela")
  })
}
