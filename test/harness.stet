// Starts the built server, fills it and talks to it, for the load scripts in test/ and slow/.
//
// A script starts in an empty folder, with the program's path in PROGRAM and a free port in PORT.
import exec
import io
import net
import settings
import tasks
import time
import unix
import server/listener
import /src/grid { Cell }

// These are README.md's limits. They aren't imported, so that the scripts check the server's.
pub const max_soundings = 2_000_000
pub const max_levels_per_gauge = 50_000
const max_soundings_per_boat = 250_000
const max_upload_size = 5_000

// Boats are numbered from 0. This many fill the server, and one more has a token too.
pub const boats_to_fill = max_soundings / max_soundings_per_boat

// ## Starting the server

// Every gauge is at `gauge`, and the landings are `a` and `b`. Only the worst load needs more than
// 1 GB.
pub data Setup {
  gauge: Cell,
  a: Cell,
  b: Cell,
  gauge_count: Size = 1,
  boat_name_size: Size = 6,
  data: Text = "data",
  memory: Text = "1G",
}

// The first is short, and the rest are as long as a name can be.
fn gauge_name(number: Int) -> Text {
  if number == 0 { "shore" } else { "gauge-{number}-".pad_end(40, 'x') }
}

fn Setup.boat_name(self, number: Int) -> Text { "b{number}".pad_end(@boat_name_size, 'x') }

fn boat_token(number: Int) -> Text { "0123456789abcdef-boat-{number}" }

fn gauge_token(number: Int) -> Text { "0123456789abcdef-gauge-{number}" }

fn Setup.river_file(self) -> Text {
  gauges = List.filled_by(@gauge_count, i => place_json(gauge_name(i), @gauge)).join(", ")
  landings = "{place_json("a", @a)}, {place_json("b", @b)}"
  "\{\"gauges\": \{{gauges}}, \"landings\": \{{landings}}}"
}

fn place_json(name: Str, cell: Cell) -> Text {
  center = cell.center_text()
  [latitude, longitude] = center.words().list() else panic("a center is two words")
  "\"{name}\": \{\"latitude\": {latitude}, \"longitude\": {longitude}}"
}

fn Setup.variables(self) -> List<exec.Variable> {
  boats = List.filled_by(boats_to_fill + 1, i => "{@boat_name(i)}:{boat_token(i)}")
  gauges = List.filled_by(@gauge_count, i => "{gauge_name(i)}:{gauge_token(i)}")
  [
    exec.Variable { name: "BOAT_TOKENS", value: boats.join(",") },
    exec.Variable { name: "GAUGE_TOKENS", value: gauges.join(",") },
    exec.Variable { name: "STET_MEMORY", value: @memory },
  ]
}

pub type Server { port: net.Port }

pub fn with_server<E>(setup: Setup, stop_with: unix.SignalKind, work: fn(Server) fails E) {
  program = Env.get("PROGRAM") else panic("PROGRAM isn't set")
  port = settings.port("PORT") else panic("PORT isn't set")
  io.save("river.json", setup.river_file())
  command = exec.any_program(program, [
    "--listen",
    "127.0.0.1:{port}",
    "--river",
    "river.json",
    "--data",
    setup.data,
  ])
  options = exec.Start { output: :pipe, error: :inherit, env: setup.variables() }
  :started(child) = exec.start(command, options) else panic("the server didn't start")
  if Exec.stream(child, :output)?.next() is none { panic("the server didn't start") }

  work(Server { port })
  stopped = exec.stop(child, stop_with, 10s)
  if stop_with is :term and stopped is not :exited(0) { panic("the server didn't stop cleanly") }
}

// ## Asking

pub fn Server.connect(self) -> net.Conn { net.connect("127.0.0.1", @port) }

// Sends the requests on a new connection, and returns the lines of all the replies.
pub fn Server.ask(self, requests: [Text]) -> List<Text> {
  socket = @connect()
  var connection = listener.wrap_outgoing(socket.id(), 120s), lines = List<Text>()
  for request in requests {
    connection.send("{request}\n")
    status = connection.read_line(512).utf8_lossy()
    lines.push(status)
    count = status.strip_prefix("OK ")?.to_int() else continue
    for _ in 0..count { lines.push(connection.read_line(512).utf8_lossy()) }
  }

  lines
}

// Signs in on a new connection, and returns the lines of the request's reply.
pub fn Server.ask_as_boat(self, request: Str, boat: Int = 0) -> List<Text> {
  var lines = @ask(["BOAT {boat_token(boat)}", request])
  if lines.remove(0) != "OK 0" { panic("boat {boat} couldn't sign in") }
  lines
}

// Asks as a stranger, and reads no more than the reply's first line, which has to be an `OK`.
pub fn Server.ask_and_stall(self, request: Str) -> net.Conn {
  socket = @connect()
  var connection = listener.wrap_outgoing(socket.id(), 120s)
  connection.send("{request}\n")
  status = connection.read_line(512).utf8_lossy()
  if not status.starts_with("OK ") { panic("a stranger's {request} got {status}") }
  _ = tasks.sleep(2s)
  socket
}

// ## Reporting

pub data Found { taken: Moment, cell: Cell, depth: Int }

pub const sheet_width = 2_000

// The cell with this number, in a sheet that's filled row by row, north and east from 0,0.
pub fn sheet_cell(number: Int) -> Cell {
  row = number / sheet_width
  Cell { row, column: 2 * (number % sheet_width) + 1 + row % 2 }
}

pub fn upload_request(found: [Found]) -> Text {
  var request = "UPLOAD {found.size}"
  for it in found {
    request.add("\n{time.format(it.taken)} {it.cell.center_text()} {it.depth}")
  }

  request
}

// Has the boats send `count` soundings at once, in the largest uploads. The first boat has the
// first numbers, as many as its quota allows, and so on.
pub fn Server.send_soundings(
  self,
  count: Int = max_soundings,
  sounding: concurrent fn(Int) -> Found,
) {
  _ = tasks.map_index(boats_to_fill, boat => {
    var requests: List<Text> = ["BOAT {boat_token(boat)}"]
    end = min((boat + 1) * max_soundings_per_boat, count)
    for first in boat * max_soundings_per_boat..end by max_upload_size {
      found = List.filled_by(min(max_upload_size, end - first), i => sounding(first + i))
      requests.push(upload_request(found))
    }

    @report(requests)
  })
}

// Has a gauge report that the river stood at 20 m at each of these times.
pub fn Server.send_levels(self, times: [Moment], gauge: Int = 0) {
  levels = times.map(taken => "LEVEL {time.format(taken)} 20")
  @report(["GAUGE {gauge_token(gauge)}"] + levels)
}

fn Server.report(self, requests: [Text]) {
  if @ask(requests).first_where(line => line != "OK 0") is some(reply) {
    panic("a report got {reply}")
  }
}
