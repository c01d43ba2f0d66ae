// Fills the built server with one winding track, and asks for a plan of about a million legs along
// it, with and without joining them. Only every other stretch has water to cut its corners through.
// Then a boat asks for the route along it, after strangers who don't read theirs.
import /src/grid { Cell, Position }
import ./harness { Found, max_soundings, Server, Setup, with_server }

// These are rows and columns, for a stretch that goes east.
const wave = [(1, 1), (1, 1), (0, 2), (-1, 1), (-1, 1), (0, 2)]
const beside_wave = [(0, 2), (0, 4), (1, 3), (1, 7), (2, 0), (2, 6)]
const turn = [(0, 2), (0, 2), (1, 1), (1, 1), (1, -1), (1, -1), (0, -2), (0, -2)]

const start = Cell { row: 0, column: 1 }

// The track is 20 m deep, and what's beside it 1 m.
data Track { depths: Map<Cell, Int>, end: Cell, east: Int = 1 }

fn Track.beyond(self, step: (Int, Int)) -> Cell {
  Cell { row: @end.row + step.0, column: @end.column + step.1 * @east }
}

fn Track.follow(edit self, steps: [(Int, Int)]) {
  for step in steps {
    @end = @beyond(step)
    @depths[@end] = 20
  }
}

fn longest_track() -> Track {
  var track = Track { depths: Map.of_pairs([(start, 20)]), end: start }
  loop {
    for _ in 0..1_000 {
      if track.depths.size + wave.size + beside_wave.size + turn.size > max_soundings {
        return track
      }

      if track.east == 1 {
        for step in beside_wave { _ = track.depths.get_or_insert(track.beyond(step), 1) }
      }

      track.follow(wave)
    }

    track.follow(turn)
    track.east = -track.east
  }
}

fn fill(server: Server, track: Track) {
  now = Clock.now()
  found = track.depths.map((cell, depth) => Found { taken: now, cell, depth })
  server.send_levels([now])
  server.send_soundings(found.size, number => found[number])
}

// Returns the waypoints after the start.
fn ask_for_plan(server: Server, end: Cell, shortest: Int, depth: Str) -> List<Text> {
  ends = [start, end].map(cell => cell.center_text().replace(" ", ",")).join(" ")
  reply = server.ask(["PLAN {ends} 1 336 {shortest}"])
  is_right = reply.size > 6
    and reply[1] == "depth {depth}"
    and reply[reply.size - 1].starts_with("leg {end.center_text()} ")
  if not is_right { panic("the plan began {reply.first_items(4)}") }
  reply[6..].map(leg => leg.words().list()[1..3].join(" "))
}

fn check_route_after_strangers(server: Server) {
  _strangers = List.filled_by(4, _ => server.ask_and_stall("ROUTE a b"))
  reply = server.ask_as_boat("ROUTE a b")
  if reply.size < 1_000_000 or reply[1] != "depth 20.00" {
    panic("the route began {reply.first_items(3)}")
  }
}

fn main() {
  track = longest_track()
  middle = Position { latitude: 0.35, longitude: 1 }.cell()
  with_server(Setup { gauge: middle, a: start, b: track.end }, :term, server => {
    fill(server, track)
    unjoined = ask_for_plan(server, track.end, 0, "20.00")
    joined = ask_for_plan(server, track.end, 1_000, "1.00")
    Console.print("{unjoined.size} legs were joined into {joined.size}")

    var matched = 0
    for waypoint in unjoined {
      if joined.get(matched) == waypoint { matched += 1 }
    }

    if matched < joined.size { panic("a waypoint was added or moved") }
    if joined.size > unjoined.size * 2 / 3 { panic("too few legs were joined") }

    check_route_after_strangers(server)
  })
}
