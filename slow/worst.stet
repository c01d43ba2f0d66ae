// Checks that the built server answers every query in the memory that README.md asks for, on the
// worst loads that its limits allow. Each fill has 2,000,000 soundings under the longest names, and
// 20 gauges with full quotas. While a boat asks, a stranger leaves the longest route unread, 6,000
// more have queries waiting, and the other boats upload.
//
// It takes several minutes. Run it in an empty folder, with the program's path in PROGRAM and a
// free port in PORT.
import io
import net
import settings
import tasks
import time
import /src/grid { Cell }
import /test/run { ask, ask_and_stall, gauge_name, Setup, token, with_server }
import /test/winding { center_json }

const max_soundings = 2_000_000
const soundings_per_boat = 250_000
const upload_size = 5_000
const gauge_count = 20

// Positions here take the most bytes to print.
const start = Cell { row: -40_000, column: -500_001 }

// No leg can skip a cell of this track, so it has the longest route and the longest plan.
fn winding_track() -> List<Cell> {
  var cells: List<Cell> = [start], north = 1
  while cells.size < max_soundings {
    bend = [(north, 1), (north, -1), (0, -2), (north, -1), (north, 1), (0, 2)]
    turn = [(north, 1), (0, 2), (0, 2), (0, 2), (0, 2), (0, 2), (-north, 1), (0, 2)]
    for (rows, columns) in List.filled_by(3_600, i => bend[i % 6]) + turn {
      end = cells[cells.size - 1]
      cells.push(Cell { row: end.row + rows, column: end.column + columns })
    }

    north = -north
  }

  cells.truncate(max_soundings)
  cells
}

// The cells are sounded in order, over and over, until the server is full.
data Fill { cells: List<Cell>, now: Moment }

fn Fill.upload(self, first: Int, depth: Int) -> Text {
  var request = "UPLOAD {upload_size}"
  for number in first..first + upload_size {
    taken = time.format(@now - 100h - 10m * (number / @cells.size))
    request.add("\n{taken} {@cells[number % @cells.size].center_text()} {depth}")
  }

  request
}

fn Fill.send_soundings(self, port: net.Port, per_boat: Int, depth: Int) {
  _ = tasks.map_index(max_soundings / soundings_per_boat, boat => {
    uploads = List.filled_by(per_boat / upload_size, i => {
      @upload(boat * soundings_per_boat + i * upload_size, depth)
    })

    report(port, ["BOAT {token("boat-{boat}")}"] + uploads)
  })
}

fn Fill.send_levels(self, port: net.Port) {
  _ = tasks.map_index(gauge_count, gauge => {
    levels = List.filled_by(50_000, i => "LEVEL {time.format(@now - 50s * i)} 20")
    report(port, ["GAUGE {token(gauge_name(gauge))}"] + levels)
  })
}

fn report(port: net.Port, requests: [Text]) {
  if ask(port, requests).first_where(line => line != "OK 0") is some(reply) {
    panic("a report got {reply}")
  }
}

// The long replies come last, since they close the connection of the stranger who isn't reading.
fn check_queries(port: net.Port) {
  for (request, status) in [
    ("DEPTH {start.center_text()}", "OK 1"),
    ("BOATS", "OK "),
    ("PLAN a 1,1 4", "ERR unmeasured "),
    ("PLAN a b 4 1", "ERR stale "),
    ("PLAN a b 4 336 1000", "OK "),
    ("ROUTE a b", "OK "),
  ] {
    reply = ask(port, ["BOAT {token("boat-0")}", request])[1]
    if not reply.starts_with(status) { panic("{request} got {reply}") }
  }
}

fn check_fill(port: net.Port, fill: Fill) {
  middle = center_json(Cell { row: start.row + 1_000, column: start.column + 4_000 })
  gauges = List.filled_by(gauge_count, i => "\"{gauge_name(i)}\": {middle}").join(", ")
  ends = "\"a\": {center_json(start)}, \"b\": {center_json(fill.cells[fill.cells.size - 1])}"
  io.save("river.json", "\{\"gauges\": \{{gauges}}, \"landings\": \{{ends}}}")
  setup = Setup { data: "data-{fill.cells.size}", memory: "1536M", name_size: 40, gauge_count }
  with_server(port, :kill, setup, () => {
    fill.send_levels(port)
    fill.send_soundings(port, soundings_per_boat, depth: 200)

    _stalled = ask_and_stall(port, "ROUTE a b")
    crowd = List.filled_by(6_000, _ => net.connect("127.0.0.1", port))
    for socket in crowd { _ = Net.write(socket.id(), "DEPTH 0 0\n".repeat(2_000)) }
    _ = tasks.all(
      () => check_queries(port),
      () => fill.send_soundings(port, soundings_per_boat, depth: 199),
    )
    if crowd.any(socket => Net.write(socket.id(), "DEPTH 0 0\n") is not :sent) {
      panic("a stranger's connection was reset")
    }
  })
}

fn main() {
  port = settings.port("PORT") else panic("PORT isn't set")
  track = winding_track()

  // A list has the most room to spare just after it has grown.
  for passes in [1, 2, 3, 5, 9, 1_025] {
    cells = copy track[..max_soundings.ceil_div(passes)]
    check_fill(port, Fill { cells, now: Clock.now() })
    Console.print("{passes} to a cell: every query was answered")
  }
}
