// How the server reads a client's lines.
import server/scenarios { write_bytes }
import ./scene { send, token_of, with_server }

with scenarios

test "a line may end with a carriage return before its line feed" {
  with_server(() => {
    expect send("radio", "BOAT {token_of("ana")}\r") == "OK 0"
    expect send("radio", "UPLOAD 1\r\n2027-03-01T09:00:00Z -3.14025 -60.0145 3.5\r") == "OK 0"
    expect send("radio", "DEPTH -3.14025 -60.0145\r") == "OK 1\n-3.14025 -60.01450 3.50 0h00m 0h00m"
  })
}

test "a request may be padded with spaces to 512 bytes" {
  with_server(levels: [], () => {
    expect send("captain", "LANDINGS".pad_end(512)).starts_with("OK 5\nwest ")
  })
}

test "a wrong token or a line that isn't a command closes the connection" {
  with_server(levels: [], () => {
    (line, expected) = each(
      ("BOAT guess", "ERR token\n"),
      ("GAUGE {token_of("ana")}", "ERR token\n"),
      ("UPLOAD 5001", "ERR unknown\n"),
      ("HELLO", "ERR unknown\n"),
      ("", "ERR unknown\n"),
      ("landings", "ERR unknown\n"),
      ("x".repeat(513), "ERR unknown\n"),
    )
    reply = write_bytes("stranger", "{line}\nBOAT {token_of("ana")}\n", 1s)
    expect reply.bytes() == expected
    expect reply.is_closed()
  })
}
