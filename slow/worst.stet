// Checks that the built server answers every query in the memory that README.md asks for, on the
// worst loads that its limits allow. Each fill has 2,000,000 soundings under the longest names, and
// 20 gauges with full quotas. While a boat asks, a stranger leaves the longest route unread, 6,000
// more have queries waiting, and the other boats upload.
//
// It takes several minutes. Run it in an empty folder, with the program's path in PROGRAM and a
// free port in PORT.
import tasks
import /src/grid { Cell }
import /test/harness { Found, max_levels_per_gauge, max_soundings, Server, Setup, with_server }

const gauge_count = 20

// Positions here take the most bytes to print.
const start = Cell { row: -40_000, column: -500_001 }

// No leg can skip a cell of this track, so it has the longest route and the longest plan.
fn winding_track() -> List<Cell> {
  var cells: List<Cell> = [start], north = 1
  while cells.size < max_soundings {
    bend = [(north, 1), (north, -1), (0, -2), (north, -1), (north, 1), (0, 2)]
    turn = [(north, 1), (0, 2), (0, 2), (0, 2), (0, 2), (0, 2), (-north, 1), (0, 2)]
    for (rows, columns) in List.filled_by(3_600, i => bend[i % 6]) + turn {
      end = cells[cells.size - 1]
      cells.push(Cell { row: end.row + rows, column: end.column + columns })
    }

    north = -north
  }

  cells.truncate(max_soundings)
  cells
}

// The cells are sounded in order, over and over, until the server is full.
data Fill { cells: List<Cell>, now: Moment }

fn Fill.sounding(self, number: Int, depth: Int) -> Found {
  taken = @now - 100h - 10m * (number / @cells.size)
  Found { taken, cell: @cells[number % @cells.size], depth }
}

// The long replies come last, since they close the connection of the stranger who isn't reading.
fn check_queries(server: Server) {
  for (request, status) in [
    ("DEPTH {start.center_text()}", "OK 1"),
    ("BOATS", "OK "),
    ("PLAN a 1,1 4", "ERR unmeasured "),
    ("PLAN a b 4 1", "ERR stale "),
    ("PLAN a b 4 336 1000", "OK "),
    ("ROUTE a b", "OK "),
  ] {
    reply = server.ask_as_boat(request)[0]
    if not reply.starts_with(status) { panic("{request} got {reply}") }
  }
}

fn check_fill(fill: Fill) {
  setup = Setup {
    gauge: Cell { row: start.row + 1_000, column: start.column + 4_000 },
    a: start,
    b: fill.cells[fill.cells.size - 1],
    gauge_count,
    boat_name_size: 40,
    data: "data-{fill.cells.size}",
    memory: "1536M",
  }

  with_server(setup, :kill, server => {
    times = List.filled_by(max_levels_per_gauge, i => fill.now - 50s * i)
    _ = tasks.map_index(gauge_count, gauge => server.send_levels(times, gauge))
    server.send_soundings(number => fill.sounding(number, depth: 200))

    _stalled = server.ask_and_stall("ROUTE a b")
    crowd = List.filled_by(6_000, _ => server.connect())
    for socket in crowd { _ = Net.write(socket.id(), "DEPTH 0 0\n".repeat(2_000)) }
    _ = tasks.all(
      () => check_queries(server),
      () => server.send_soundings(number => fill.sounding(number, depth: 199)),
    )
    if crowd.any(socket => Net.write(socket.id(), "DEPTH 0 0\n") is not :sent) {
      panic("a stranger's connection was reset")
    }
  })
}

fn main() {
  track = winding_track()

  // A list has the most room to spare just after it has grown.
  for passes in [1, 2, 3, 5, 9, 1_025] {
    cells = copy track[..max_soundings.ceil_div(passes)]
    check_fill(Fill { cells, now: Clock.now() })
    Console.print("{passes} to a cell: every query was answered")
  }
}
