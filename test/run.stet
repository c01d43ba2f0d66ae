// Runs the built server at its limits: eight boats fill it with 2,000,000 soundings at once, in the
// largest uploads, and captains ask for a route across all of them, before and after a kill. A boat
// also asks for it behind forty strangers, and then behind hundreds. Plans take turns with routes.
//
// It starts in an empty folder, with the program's path in PROGRAM and a free port in PORT.
import exec
import io
import net
import settings
import tasks
import time
import unix
import server/listener

const boat_count = 8
const uploads_per_boat = 50
const upload_size = 5_000
const row_size = 2_000

pub type Degrees = Decimal(5)

// The center of the cell with this number, in a sheet that's filled row by row.
pub fn position(number: Int) -> (Degrees, Degrees) {
  row = number / row_size
  (Degrees.units(50 * row + 25), Degrees.units(50 * (number % row_size) + 25 * (1 + row % 2)))
}

// The water is 6 to 15 m deep, but for a bar across row 500, which has one gap.
fn depth(number: Int) -> Int {
  if number / row_size != 500 { return 6 + number * 7_919 % 10_007 % 10 }
  if number % row_size == 1_700 { 4 } else { 1 }
}

pub fn position_json(number: Int) -> Text {
  (latitude, longitude) = position(number)
  "\{\"latitude\": {latitude}, \"longitude\": {longitude}}"
}

fn upload(now: Str, first: Int, count: Int) -> Text {
  var request = "UPLOAD {count}"
  for number in first..first + count {
    (latitude, longitude) = position(number)
    request.add("\n{now} {latitude} {longitude} {depth(number)}")
  }

  request
}

pub fn token(name: Str) -> Text { "0123456789abcdef-{name}" }

// Sends the requests on a new connection, and returns the lines of all the replies.
pub fn ask(port: net.Port, requests: [Text]) -> List<Text> {
  socket = net.connect("127.0.0.1", port)
  var connection = listener.wrap_outgoing(socket.id(), 120s), lines = List<Text>()
  for request in requests {
    connection.send("{request}\n")
    status = connection.read_line(512).utf8_lossy()
    lines.push(status)
    count = status.strip_prefix("OK ")?.to_int() else continue
    for _ in 0..count { lines.push(connection.read_line(512).utf8_lossy()) }
  }

  lines
}

// Asks as a stranger, and reads no more than the reply's first line, which has to be an `OK`.
pub fn ask_and_stall(port: net.Port, request: Str) -> net.Conn {
  socket = net.connect("127.0.0.1", port)
  var connection = listener.wrap_outgoing(socket.id(), 120s)
  connection.send("{request}\n")
  status = connection.read_line(512).utf8_lossy()
  if not status.starts_with("OK ") { panic("a stranger's {request} got {status}") }
  _ = tasks.sleep(2s)
  socket
}

// `name_size` is that of each boat's name. The first gauge is `shore`, and the rest are numbered.
// Only the worst load needs more than 1 GB.
pub data Setup {
  data: Text = "data",
  memory: Text = "1G",
  name_size: Size = 6,
  gauge_count: Size = 1,
}

pub fn gauge_name(number: Int) -> Text {
  if number == 0 { "shore" } else { "gauge-{number}-".pad_end(40, 'x') }
}

pub fn with_server<E>(
  port: net.Port,
  stop_with: unix.SignalKind,
  setup: Setup = Setup {},
  work: fn() fails E,
) {
  program = Env.get("PROGRAM") else panic("PROGRAM isn't set")
  boats = List.filled_by(boat_count + 1, i => {
    "{"b{i}".pad_end(setup.name_size, 'x')}:{token("boat-{i}")}"
  })

  gauges = List.filled_by(setup.gauge_count, i => "{gauge_name(i)}:{token(gauge_name(i))}")
  command = exec.any_program(program, [
    "--listen",
    "127.0.0.1:{port}",
    "--river",
    "river.json",
    "--data",
    setup.data,
  ])
  variables: List<exec.Variable> = [
    exec.Variable { name: "BOAT_TOKENS", value: boats.join(",") },
    exec.Variable { name: "GAUGE_TOKENS", value: gauges.join(",") },
    exec.Variable { name: "STET_MEMORY", value: setup.memory },
  ]
  :started(server) = exec.start(command, exec.Start {
    output: :pipe,
    error: :inherit,
    env: variables,
  }) else panic("the server didn't start")

  if Exec.stream(server, :output)?.next() is none { panic("the server didn't start") }

  work()
  stopped = exec.stop(server, stop_with, 10s)
  if stop_with is :term and stopped is not :exited(0) { panic("the server didn't stop cleanly") }
}

fn fill(port: net.Port) {
  now = time.format(Clock.now())
  if ask(port, ["GAUGE {token("shore")}", "LEVEL {now} 20"]) != ["OK 0", "OK 0"] {
    panic("the level was refused")
  }

  _ = tasks.map_index(boat_count, boat => {
    var requests: List<Text> = ["BOAT {token("boat-{boat}")}"]
    for i in 0..uploads_per_boat {
      requests.push(upload(now, (boat * uploads_per_boat + i) * upload_size, upload_size))
    }

    if not ask(port, requests).all(line => line == "OK 0") { panic("an upload was refused") }
  })

  one_more = ask(port, ["BOAT {token("boat-{boat_count}")}", upload(now, 0, 1)])
  if one_more != ["OK 0", "ERR full"] { panic("a full server said {one_more}") }
}

fn check_route(port: net.Port) { check_is_route(ask(port, ["ROUTE south north"])) }

fn check_is_route(reply: [Text]) {
  is_right = reply.size > 1_000
    and reply[1] == "depth 4.00"
    and reply[2].starts_with("shallowest 0.25025 0.85025 4.00 ")
  if not is_right { panic("the route began {reply.first_items(3)}") }
}

// This boat can only get through the gap in the bar.
const plan_request = "PLAN south north 4"

fn check_is_plan(reply: [Text]) {
  is_right = reply.size > 25
    and reply[1] == "depth 4.00"
    and reply[3].starts_with("shallowest 0.25025 0.85025 4.00 ")
    and reply[reply.size - 1].starts_with("leg 0.49975 1.00000 ")
  if not is_right { panic("the plan began {reply.first_items(4)}") }
}

// Each of these refusals searches a million cells or more, twice.
fn check_refused_plans(port: net.Port) {
  reply = ask(port, ["PLAN south north 4.01", "PLAN south 1,1 4"])
  is_right = reply[0].starts_with("ERR shallow 0.25025 0.85025 4.00 ")
    and reply[1] == "ERR unmeasured 0.49975 1.00000"
  if not is_right { panic("the refusals were {reply}") }
}

// Returns when the route or the plan came, or none if the server was busy.
fn ask_as_stranger(port: net.Port, wants_plan: Bool) -> MonotonicTime? {
  reply = ask(port, [if wants_plan { plan_request } else { "ROUTE south north" }])
  if reply == ["ERR busy"] { return none }
  if wants_plan { check_is_plan(reply) } else { check_is_route(reply) }
  Clock.monotonic()
}

data Wait { asked: MonotonicTime, answered: MonotonicTime }

// Connects, signs in and sends the requests at once. The wait is until the first one's reply.
fn ask_as_boat(port: net.Port, requests: [Text], check: fn([Text])) -> Wait {
  asked = Clock.monotonic()
  check(ask(port, ["BOAT {token("boat-0")}", requests.join("\n")])[1..])
  Wait { asked, answered: Clock.monotonic() }
}

fn check_is_depth(reply: [Text]) {
  if reply.size != 2 or not reply[1].starts_with("0.00025 0.00025 6.00 ") {
    panic("the depth was {reply}")
  }
}

fn ask_in_each_way(port: net.Port) -> List<(Text, Wait)> {
  _ = tasks.sleep(500ms)
  route = ask_as_boat(port, ["ROUTE south north"], check_is_route)
  plan = ask_as_boat(port, [plan_request], check_is_plan)

  depths = List.filled(4, Text("DEPTH 0.00025 0.00025"))
  first_of_four = ask_as_boat(port, depths, check_is_depth)

  // These strangers never read their replies.
  var crowd = List.filled_by(800, _ => net.connect("127.0.0.1", port))
  for socket in crowd { _ = Net.write(socket.id(), "ROUTE south north\n") }
  behind_crowd = ask_as_boat(port, depths[..1], check_is_depth)
  crowd.clear()

  [
    ("route", route),
    ("plan", plan),
    ("first query of four", first_of_four),
    ("new connection", behind_crowd),
  ]
}

fn check_boat_among_strangers(port: net.Port) {
  (strangers, waits) = tasks.all(
    () => tasks.map_index(50, i => ask_as_stranger(port, i % 5 == 0)),
    () => ask_in_each_way(port),
  )
  for (what, wait) in waits {
    ahead = strangers.count(stranger => stranger is some(at) and wait.asked < at < wait.answered)
    if ahead > 2 { panic("a boat's {what} waited for {ahead} strangers") }
  }

  if not strangers.any(stranger => stranger is some(at) and at > waits[0].1.answered) {
    panic("no stranger was answered after the boat")
  }
}

fn main() {
  port = settings.port("PORT") else panic("PORT isn't set")
  last = boat_count * uploads_per_boat * upload_size - 1
  io.save(
    "river.json",
    """
      \{
        "gauges": \{"shore": {position_json(0)}},
        "landings": \{"south": {position_json(0)}, "north": {position_json(last)}}
      }
      """,
  )

  with_server(port, :kill, () => {
    fill(port)
    _ = tasks.map_index(2, _ => check_route(port))
    check_boat_among_strangers(port)
  })

  with_server(port, :term, () => {
    check_route(port)
    check_refused_plans(port)
  })
}
