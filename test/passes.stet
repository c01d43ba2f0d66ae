// Fills the built server with repeated passes over a block of cells, under short and long names,
// and asks each kind of query with 1 GB of memory.
import ./harness { Found, max_soundings, Server, Setup, sheet_cell, with_server }

fn fill(server: Server, cell_count: Int) {
  now = Clock.now()
  server.send_levels(List.filled_by(15, days => now - 24h * days))
  server.send_soundings(number => {
    taken = now - 1h * (number / cell_count + 1)
    Found { taken, cell: sheet_cell(number % cell_count), depth: 6 }
  })
}

fn check_queries(server: Server) {
  for (request, start) in [
    ("DEPTH 0.00025 0.00025", "0.00025 0.00025 6.00 "),
    ("ROUTE a b", "depth 6.00"),
    ("PLAN a b 4", "depth 6.00"),
  ] {
    reply = server.ask([Text(request)])
    if reply.size < 2 or not reply[1].starts_with(start) {
      panic("{request} got {reply.first_items(3)}")
    }
  }

  reply = server.ask_as_boat("BOATS")
  if not reply[0].starts_with("OK ") { panic("BOATS got {reply}") }
}

fn main() {
  for (passes, boat_name_size) in [(5, 4), (5, 40), (1, 40)] {
    cell_count = max_soundings / passes
    setup = Setup {
      gauge: sheet_cell(0),
      a: sheet_cell(0),
      b: sheet_cell(cell_count - 1),
      boat_name_size,
      data: "data-{passes}-{boat_name_size}",
    }

    with_server(setup, :term, server => {
      fill(server, cell_count)
      check_queries(server)
    })
  }
}
