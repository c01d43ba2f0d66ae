// Runs the built server at its limits: eight boats fill it with 2,000,000 soundings at once, in the
// largest uploads, and captains ask for a route across all of them, before and after a kill. A boat
// also asks for it behind forty strangers, and then behind hundreds. Plans take turns with routes.
import tasks
import ./harness {
  boats_to_fill, Found, max_soundings, Server, Setup, sheet_cell, sheet_width, upload_request,
  with_server,
}

// The water is 6 to 15 m deep, but for a bar across row 500, which has one gap.
fn depth(number: Int) -> Int {
  if number / sheet_width != 500 { return 6 + number * 7_919 % 10_007 % 10 }
  if number % sheet_width == 1_700 { 4 } else { 1 }
}

fn sounding(number: Int, taken: Moment) -> Found {
  Found { taken, cell: sheet_cell(number), depth: depth(number) }
}

fn fill(server: Server) {
  now = Clock.now()
  server.send_levels([now])
  server.send_soundings(number => sounding(number, now))

  one_more = server.ask_as_boat(upload_request([sounding(0, now)]), boat: boats_to_fill)
  if one_more != ["ERR full"] { panic("a full server said {one_more}") }
}

fn check_route(server: Server) { check_is_route(server.ask(["ROUTE a b"])) }

fn check_is_route(reply: [Text]) {
  is_right = reply.size > 1_000
    and reply[1] == "depth 4.00"
    and reply[2].starts_with("shallowest 0.25025 0.85025 4.00 ")
  if not is_right { panic("the route began {reply.first_items(3)}") }
}

// This boat can only get through the gap in the bar.
const plan_request = "PLAN a b 4"

fn check_is_plan(reply: [Text]) {
  is_right = reply.size > 25
    and reply[1] == "depth 4.00"
    and reply[3].starts_with("shallowest 0.25025 0.85025 4.00 ")
    and reply[reply.size - 1].starts_with("leg 0.49975 1.00000 ")
  if not is_right { panic("the plan began {reply.first_items(4)}") }
}

// Each of these refusals searches a million cells or more, twice.
fn check_refused_plans(server: Server) {
  reply = server.ask(["PLAN a b 4.01", "PLAN a 1,1 4"])
  is_right = reply[0].starts_with("ERR shallow 0.25025 0.85025 4.00 ")
    and reply[1] == "ERR unmeasured 0.49975 1.00000"
  if not is_right { panic("the refusals were {reply}") }
}

// Returns when the route or the plan came, or none if the server was busy.
fn ask_as_stranger(server: Server, wants_plan: Bool) -> MonotonicTime? {
  reply = server.ask([if wants_plan { plan_request } else { "ROUTE a b" }])
  if reply == ["ERR busy"] { return none }
  if wants_plan { check_is_plan(reply) } else { check_is_route(reply) }
  Clock.monotonic()
}

data Wait { asked: MonotonicTime, answered: MonotonicTime }

// Connects, signs in and sends the requests at once. The wait is until the first one's reply.
fn time_as_boat(server: Server, requests: [Text], check: fn([Text])) -> Wait {
  asked = Clock.monotonic()
  check(server.ask_as_boat(requests.join("\n")))
  Wait { asked, answered: Clock.monotonic() }
}

fn check_is_depth(reply: [Text]) {
  if reply.size != 2 or not reply[1].starts_with("0.00025 0.00025 6.00 ") {
    panic("the depth was {reply}")
  }
}

fn ask_in_each_way(server: Server) -> List<(Text, Wait)> {
  _ = tasks.sleep(500ms)
  route = time_as_boat(server, ["ROUTE a b"], check_is_route)
  plan = time_as_boat(server, [plan_request], check_is_plan)

  depths = List.filled(4, Text("DEPTH 0.00025 0.00025"))
  first_of_four = time_as_boat(server, depths, check_is_depth)

  // These strangers never read their replies.
  var crowd = List.filled_by(800, _ => server.connect())
  for socket in crowd { _ = Net.write(socket.id(), "ROUTE a b\n") }
  behind_crowd = time_as_boat(server, depths[..1], check_is_depth)
  crowd.clear()

  [
    ("route", route),
    ("plan", plan),
    ("first query of four", first_of_four),
    ("new connection", behind_crowd),
  ]
}

fn check_boat_among_strangers(server: Server) {
  (strangers, waits) = tasks.all(
    () => tasks.map_index(50, i => ask_as_stranger(server, i % 5 == 0)),
    () => ask_in_each_way(server),
  )
  for (what, wait) in waits {
    ahead = strangers.count(stranger => stranger is some(at) and wait.asked < at < wait.answered)
    if ahead > 2 { panic("a boat's {what} waited for {ahead} strangers") }
  }

  if not strangers.any(stranger => stranger is some(at) and at > waits[0].1.answered) {
    panic("no stranger was answered after the boat")
  }
}

fn main() {
  setup = Setup { gauge: sheet_cell(0), a: sheet_cell(0), b: sheet_cell(max_soundings - 1) }
  with_server(setup, :kill, server => {
    fill(server)
    _ = tasks.map_index(2, _ => check_route(server))
    check_boat_among_strangers(server)
  })

  with_server(setup, :term, server => {
    check_route(server)
    check_refused_plans(server)
  })
}
