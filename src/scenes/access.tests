// Who may do what, and what a stranger can learn.
import server/scenarios { checkpoint, send_sigterm, start }
import /src/main
import ./public_address { OnePublicAddress }
import ./scene { level_request, send, south, token_of, upload, upload_request, with_server }

with scenarios

test "only a gauge can report a level" {
  with_server(levels: [], () => {
    report = level_request(0h, 21.5)
    for other in ["stranger", "ana"] { expect send(other, report) == "ERR denied" }
    expect send("manaus", report) == "OK 0"
  })
}

test "only a boat can upload soundings" {
  with_server(levels: [], () => {
    request = upload_request([south(0)])
    for other in ["stranger", "manaus"] { expect send(other, request) == "ERR denied" }
    expect send("ana", request) == "OK 0"
  })
}

test "a connection reports under its latest sign-in" {
  with_server(() => {
    for boat in ["ana", "bo"] {
      expect send("manaus", "BOAT {token_of(boat)}") == "OK 0"
      upload("manaus", [south(0)])
    }

    expect send("cy", "BOATS") == "OK 2\nana unchecked 1 0 0\nbo unchecked 1 0 0"
  })
}

fn main_on_the_internet() -> u8 {
  with Net = OnePublicAddress {} { main.main() }
}

// A wrong token closes the connection, so it takes the limit on guesses to leave one open.
test "a sign-in that's put off ends the one before it" {
  (name, report) = each(("ana", upload_request([south(0)])), ("manaus", level_request(0h, 21.5)))
  with_server(levels: [], program: main_on_the_internet, () => {
    for i in 0..40 { _ = send("guesser-{i}", "BOAT guess") }
    expect send(name, "BOAT guess") == "ERR busy"
    expect send(name, report) == "ERR denied"
  })
}

test "what a stranger reads doesn't depend on a boat's name or token, and no token is logged" {
  (boat, token) = each(("ana", token_of("ana")), ("zelia", "fedcba9876543210-another"))
  with_server(() => {
    send_sigterm()
    since = checkpoint()
    start(["BOAT_TOKENS={boat}:{token}"])
    expect send("boat", "BOAT {token}") == "OK 0"
    upload("boat", [south(0, 6, 1h)])

    cell = "-3.14025 -60.02000 6.00 1h00m 1h00m"
    replies: List<(Text, Text)> = [
      ("ROUTE west west", "OK 4\ndepth 6.00\nshallowest {cell}\nstalest {cell}\nvia {cell}"),
      ("ROUTE west east", "ERR unmeasured"),
      ("DEPTH -3.14025 -60.02", "OK 1\n{cell}"),
      ("GAUGES", "OK 2\nmanaus 20.00 0h00m\nitacoatiara silent"),
      ("BOATS", "ERR denied"),
      ("UPLOAD 0", "ERR denied"),
      ("BOAT ana", "ERR token"),
      ("BOAT 0123456789abcdef-", "ERR token"),
    ]
    for i, (request, reply) in replies { expect send("stranger-{i}", request) == reply }
    expect since.places_reached(token).is_empty()
  })
}
