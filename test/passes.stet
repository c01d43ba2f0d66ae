// Fills the built server with repeated passes over a block of cells, under short and long names,
// and asks each kind of query with 1 GB of memory.
//
// It starts in an empty folder, with the program's path in PROGRAM and a free port in PORT.
import io
import net
import settings
import tasks
import time
import ./run { ask, position, position_json, Setup, token, with_server }

const max_soundings = 2_000_000
const soundings_per_boat = 250_000
const upload_size = 5_000

fn fill(port: net.Port, cell_count: Int) {
  now = Clock.now()
  levels = List.filled_by(15, days => "LEVEL {time.format(now - 24h * days)} 20")
  if not ask(port, ["GAUGE {token("shore")}"] + levels).all(line => line == "OK 0") {
    panic("a level was refused")
  }

  times = List.filled_by(max_soundings / cell_count, pass => time.format(now - 1h * (pass + 1)))
  _ = tasks.map_index(max_soundings / soundings_per_boat, boat => {
    var requests: List<Text> = ["BOAT {token("boat-{boat}")}"]
    for first in boat * soundings_per_boat..(boat + 1) * soundings_per_boat by upload_size {
      var request = "UPLOAD {upload_size}"
      for number in first..first + upload_size {
        (latitude, longitude) = position(number % cell_count)
        request.add("\n{times[number / cell_count]} {latitude} {longitude} 6")
      }

      requests.push(request)
    }

    if not ask(port, requests).all(line => line == "OK 0") { panic("an upload was refused") }
  })
}

fn check_queries(port: net.Port) {
  for (request, start) in [
    ("DEPTH 0.00025 0.00025", "0.00025 0.00025 6.00 "),
    ("ROUTE a b", "depth 6.00"),
    ("PLAN a b 4", "depth 6.00"),
  ] {
    reply = ask(port, [Text(request)])
    if reply.size < 2 or not reply[1].starts_with(start) {
      panic("{request} got {reply.first_items(3)}")
    }
  }

  reply = ask(port, ["BOAT {token("boat-0")}", "BOATS"])
  if not reply[1].starts_with("OK ") { panic("BOATS got {reply}") }
}

fn main() {
  port = settings.port("PORT") else panic("PORT isn't set")
  for (passes, name_size) in [(5, 4), (5, 40), (1, 40)] {
    cell_count = max_soundings / passes
    io.save(
      "river.json",
      """
        \{
          "gauges": \{"shore": {position_json(0)}},
          "landings": \{"a": {position_json(0)}, "b": {position_json(cell_count - 1)}}
        }
        """,
    )

    with_server(port, :term, Setup { data: "data-{passes}-{name_size}", name_size }, () => {
      fill(port, cell_count)
      check_queries(port)
    })
  }
}
