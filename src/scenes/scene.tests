// Sets the scene for the tests in this folder. They run the real main on a simulated network, disk
// and clock, which starts just after 09:00 UTC on 2027-03-01. Every age counts back from 09:00.
import server/scenarios { write_bytes }
import /src/grid { Degrees }
import /src/main
import /src/units { Meters }

// ## The server

const boats = ["ana", "bo", "cy", "di", "eva"]

pub data Place { name: Text, latitude: Degrees, longitude: Degrees }

// Manaus and `west` are in the first cell of the reach, `near` is in its fourth, and `east` in its
// twelfth. `upriver` and `downriver` are the ends of 10,000 cells of that row.
const gauges = [
  Place { name: "manaus", latitude: -3.1402, longitude: -60.0201 },
  Place { name: "itacoatiara", latitude: -3.15, longitude: -58.44 },
]

const landings = [
  Place { name: "west", latitude: -3.1402, longitude: -60.0201 },
  Place { name: "near", latitude: -3.14025, longitude: -60.0185 },
  Place { name: "east", latitude: -3.1403, longitude: -60.0144 },
  Place { name: "upriver", latitude: -3.14025, longitude: -62.02 },
  Place { name: "downriver", latitude: -3.14025, longitude: -57.0205 },
]

// A scene starts with this in river.json, and may write it again with more places.
pub fn river_file(more_gauges: [Place] = [], more_landings: [Place] = []) -> Text {
  (all_gauges, all_landings) = (gauges + more_gauges, landings + more_landings)
  "\{\"gauges\": {places_json(all_gauges)}, \"landings\": {places_json(all_landings)}}"
}

fn places_json(places: [Place]) -> Text {
  fields = places.map(it => {
    "\"{it.name}\": \{\"latitude\": {it.latitude}, \"longitude\": {it.longitude}}"
  })

  "\{{fields.join(", ")}}"
}

// The gauge has read 20.00 every day for two weeks.
const steady: List<(Duration, Meters)> = List.filled_by(15, day => (24h * (14 - day), Meters(20)))

// Starts the server, and signs in every boat and gauge on a connection that has its name. Manaus
// then reports `levels`, which are ages and heights. Any other connection is a stranger's.
pub fn with_server(
  levels: [(Duration, Meters)] = steady,
  program: concurrent fn() -> u8 = main.main,
  scene: fn(),
) {
  settings: List<Str> = [
    "--listen",
    "127.0.0.1:8090",
    "--river",
    "river.json",
    "BOAT_TOKENS={token_list(boats)}",
    "GAUGE_TOKENS={token_list(gauges.map(gauge => gauge.name[..]))}",
  ]
  scenarios.run(program, settings: settings, files: [("river.json", river_file())], () => {
    for boat in boats { expect send(boat, "BOAT {token_of(boat)}") == "OK 0" }
    for gauge in gauges {
      expect send(gauge.name, "GAUGE {token_of(gauge.name)}") == "OK 0"
    }

    for (age, height) in levels { report_level("manaus", age, height) }
    scene()
  })
}

pub fn token_of(name: Str) -> Text { "0123456789abcdef-{name}" }

fn token_list(names: [Str]) -> Text { names.map(name => "{name}:{token_of(name)}").join(",") }

// Sends a request on the named connection, which stays open. Returns the reply, which is empty if
// there wasn't one.
pub fn send(connection: Str, request: Str) -> Text {
  write_bytes(connection, "{request}\n", 10s).bytes().utf8_lossy().trim_end()
}

// ## What boats find

pub data Found { position: Text, depth: Meters, age: Duration }

// A sounding in the cell that's so many rows north of `west`, and so many steps east. Every other
// row is half a step farther east.
pub fn found_at(row: Int, step: Int, depth: Meters = 5, age: Duration = 2h) -> Found {
  latitude = Degrees.units(-3_140_250_000 + 500_000 * row)
  longitude = Degrees.units(-60_020_000_000 + 500_000 * step + 250_000 * row.floor_mod(2))
  Found { position: "{latitude} {longitude}", depth, age }
}

pub fn south(step: Int, depth: Meters = 5, age: Duration = 2h) -> Found {
  found_at(0, step, depth, age)
}

// One cell after another, from `west` eastward.
pub fn eastward(depths: [Meters], age: Duration = 2h) -> List<Found> {
  List.filled_by(depths.size, step => south(step, depths[step], age))
}

// The twelve cells from `west` to `east`. Each of `changes` replaces a sounding, or else adds one.
pub fn reach(depth: Meters = 5, age: Duration = 2h, changes: [Found] = []) -> List<Found> {
  usual = eastward([depth; 12], age)
  usual.filter(it => not changes.any(change => change.position == it.position)) + changes
}

// Cells of a row that doesn't touch the reach.
pub fn side(cell_count: Int, depth: Meters, age: Duration) -> List<Found> {
  List.filled_by(cell_count, step => found_at(10, step, depth, age))
}

// ## Reports

const nine_o_clock = Moment.from_seconds(1_803_891_600)

pub fn level_request(age: Duration, height: Meters) -> Text {
  "LEVEL {nine_o_clock - age} {height}"
}

pub fn report_level(gauge: Str, age: Duration, height: Meters) {
  expect send(gauge, level_request(age, height)) == "OK 0"
}

pub fn upload_request(found: [Found]) -> Text {
  var request = "UPLOAD {found.size}"
  for it in found {
    request.add("\n{nine_o_clock - it.age} {it.position} {it.depth}")
  }

  request
}

pub fn upload(boat: Str, found: [Found]) { expect send(boat, upload_request(found)) == "OK 0" }

// ## Queries

// These return the depth at the landing and its two ages, or else the refusal.
pub fn depth_at_west() -> Text {
  send("captain", "DEPTH -3.1402 -60.0201").trim_prefix("OK 1\n-3.14025 -60.02000 ")
}

pub fn depth_at_east() -> Text {
  send("captain", "DEPTH -3.14025 -60.0145").trim_prefix("OK 1\n-3.14025 -60.01450 ")
}

// Returns the line that has the depth of the route from `west` to `east`, or else the refusal.
pub fn route_depth() -> Text {
  lines = send("captain", "ROUTE west east").lines().map(line => Text(line))
  lines.get(1) else lines[0]
}

pub fn plan(words: Str) -> Text { send("captain", "PLAN {words}") }
