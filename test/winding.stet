// Fills the built server with one winding track, and asks for a plan of about a million legs along
// it, with and without joining them. Only every other stretch has water to cut its corners through.
// Then a boat asks for the route along it, after strangers who don't read theirs.
//
// It starts in an empty folder, with the program's path in PROGRAM and a free port in PORT.
import io
import net
import settings
import time
import /src/grid { Cell }
import ./run { ask, ask_and_stall, token, with_server }

const max_soundings = 2_000_000
const soundings_per_boat = 250_000
const upload_size = 5_000

// These are rows and columns, for a stretch that goes east.
const wave = [(1, 1), (1, 1), (0, 2), (-1, 1), (-1, 1), (0, 2)]
const beside_wave = [(0, 2), (0, 4), (1, 3), (1, 7), (2, 0), (2, 6)]
const turn = [(0, 2), (0, 2), (1, 1), (1, 1), (1, -1), (1, -1), (0, -2), (0, -2)]

const start = Cell { row: 0, column: 1 }

// The track is 20 m deep, and what's beside it 1 m.
data Track { depths: Map<Cell, Int>, end: Cell, east: Int = 1 }

fn Track.beyond(self, step: (Int, Int)) -> Cell {
  Cell { row: @end.row + step.0, column: @end.column + step.1 * @east }
}

fn Track.follow(edit self, steps: [(Int, Int)]) {
  for step in steps {
    @end = @beyond(step)
    @depths[@end] = 20
  }
}

fn longest_track() -> Track {
  var track = Track { depths: Map.of_pairs([(start, 20)]), end: start }
  loop {
    for _ in 0..1_000 {
      if track.depths.size + wave.size + beside_wave.size + turn.size > max_soundings {
        return track
      }

      if track.east == 1 {
        for step in beside_wave { _ = track.depths.get_or_insert(track.beyond(step), 1) }
      }

      track.follow(wave)
    }

    track.follow(turn)
    track.east = -track.east
  }
}

fn fill(port: net.Port, track: Track) {
  now = time.format(Clock.now())
  var requests: List<Text> = ["GAUGE {token("shore")}", "LEVEL {now} 20"], sent = 0
  lines = track.depths.map((cell, depth) => "{now} {cell.center_text()} {depth}")
  for upload in lines.chunks(upload_size) {
    requests.push("BOAT {token("boat-{sent / soundings_per_boat}")}")
    requests.push("UPLOAD {upload.size}\n{upload.join("\n")}")
    sent += upload.size
  }

  if not ask(port, requests).all(line => line == "OK 0") { panic("a report was refused") }
}

// Returns the waypoints after the start.
fn ask_for_plan(port: net.Port, end: Cell, shortest: Int, depth: Str) -> List<Text> {
  ends = [start, end].map(cell => cell.center_text().replace(" ", ",")).join(" ")
  reply = ask(port, ["PLAN {ends} 1 336 {shortest}"])
  is_right = reply.size > 6
    and reply[1] == "depth {depth}"
    and reply[reply.size - 1].starts_with("leg {end.center_text()} ")
  if not is_right { panic("the plan began {reply.first_items(4)}") }
  reply[6..].map(leg => leg.words().list()[1..3].join(" "))
}

fn check_route_after_strangers(port: net.Port) {
  _strangers = List.filled_by(4, _ => ask_and_stall(port, "ROUTE a b"))
  reply = ask(port, ["BOAT {token("boat-0")}", "ROUTE a b"])
  if reply.size < 1_000_000 or reply[2] != "depth 20.00" {
    panic("the route began {reply.first_items(4)}")
  }
}

pub fn center_json(cell: Cell) -> Text {
  "\{\"latitude\": {cell.center_text().replace(" ", ", \"longitude\": ")}}"
}

fn main() {
  port = settings.port("PORT") else panic("PORT isn't set")
  track = longest_track()
  io.save(
    "river.json",
    """
      \{
        "gauges": \{"shore": \{"latitude": 0.35, "longitude": 1}},
        "landings": \{"a": {center_json(start)}, "b": {center_json(track.end)}}
      }
      """,
  )

  with_server(port, :term, () => {
    fill(port, track)
    unjoined = ask_for_plan(port, track.end, 0, "20.00")
    joined = ask_for_plan(port, track.end, 1_000, "1.00")
    Console.print("{unjoined.size} legs were joined into {joined.size}")

    var matched = 0
    for waypoint in unjoined {
      if joined.get(matched) == waypoint { matched += 1 }
    }

    if matched < joined.size { panic("a waypoint was added or moved") }
    if joined.size > unjoined.size * 2 / 3 { panic("too few legs were joined") }

    check_route_after_strangers(port)
  })
}
