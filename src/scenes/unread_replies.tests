// What becomes of long replies that their clients don't read.
import server/scenarios { close, wait, write_bytes }
import /src/main
import /src/unread { Replies, Unread }
import ./scene { report_level, send, south, upload, with_server }

with scenarios

// This has room for two of the long routes, and not for three.
fn main_with_little_room() -> u8 {
  with Unread = Replies.new(max_bytes: 1_000_000) { main.main() }
}

const long_route = "ROUTE upriver downriver\n"
const long_route_lines = 10_004

fn open_long_route() {
  report_level("itacoatiara", 0h, 20)
  for half in List.filled_by(10_000, i => south(i - 4_000)).chunks(5_000) { upload("ana", half) }
}

// Asks for the long route, and doesn't read the reply.
fn ask_and_stall(connection: Str) {
  expect write_bytes(connection, long_route, 0s).bytes().is_empty()
  wait(100ms)
}

// Whether the whole route comes, on a connection that stays open.
fn reads_route(connection: Str, request: Str = "") -> Bool {
  reply = write_bytes(connection, request, 10s)
  reply.bytes().utf8_lossy().lines().size == long_route_lines and not reply.is_closed()
}

test "a reply waits for its client while there's room, and frees its room when it's read or left" {
  with_server(program: main_with_little_room, () => {
    open_long_route()
    for name in ["first", "second"] { ask_and_stall(name) }
    wait(50s)
    expect reads_route("first") and reads_route("second")

    for name in ["third", "fourth"] { ask_and_stall(name) }
    close("third")
    expect reads_route("fifth", long_route) and reads_route("fourth")
  })
}

test "with no room, a long reply is refused until a client has stalled, and then takes its place" {
  with_server(program: main_with_little_room, () => {
    open_long_route()
    for name in ["first", "second"] { ask_and_stall(name) }
    expect send("third", long_route.trim_end()) == "ERR busy"
    expect send("third", "DEPTH -3.14025 -60.02").starts_with("OK 1\n")
    wait(2s)
    expect reads_route("third", long_route)
    expect not reads_route("first") and reads_route("second")
  })
}

test "a stranger's reply gives way to a boat's at once, and a boat's never does to a stranger's" {
  with_server(program: main_with_little_room, () => {
    open_long_route()
    for name in ["first", "second", "ana", "bo"] { ask_and_stall(name) }
    wait(10s)
    expect send("third", long_route.trim_end()) == "ERR busy"
    expect reads_route("ana") and reads_route("bo")
  })
}
