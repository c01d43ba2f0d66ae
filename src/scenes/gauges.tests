// Which of a gauge's reports the server takes.
import server/scenarios { move_clock }
import ./scene { level_request, report_level, send, with_server }

with scenarios

test "a level that can't be right is refused, and the gauge can go on" {
  with_server(levels: [], () => {
    expect send("manaus", "LEVEL 2027-03-01T09:06:00Z 21.50") == "ERR future"
    expect send("manaus", "LEVEL 2027-01-30T09:00:00Z 21.50") == "ERR expired"
    expect send("manaus", "LEVEL yesterday 21.50") == "ERR bad"
    expect send("manaus", "LEVEL 2027-03-01T09:00:00Z 500.01") == "ERR bad"
    expect send("manaus", "LEVEL 2027-03-01T05:04:00-04:00 -0.5") == "OK 0"
  })
}

test "a mistyped level is refused, a corrected one replaces the first, and an old one goes silent" {
  with_server(levels: [(90m, 21.5)], () => {
    expect send("manaus", level_request(1h, 31.5)) == "ERR jump"
    expect send("manaus", level_request(2h, 2.15)) == "ERR jump"
    report_level("manaus", 90m, 12.5)
    expect send("captain", "GAUGES") == "OK 2\nmanaus 12.50 1h30m\nitacoatiara silent"

    move_clock(47h)
    expect send("captain", "GAUGES") == "OK 2\nmanaus silent\nitacoatiara silent"
  })
}

test "a level is refused if it jumps from the nearest report before it" {
  with_server(levels: [(72h, 20), (2h, 20)], () => {
    expect send("manaus", level_request(1h, 23)) == "ERR jump"
  })
}

test "a level is refused if it jumps from the nearest report after it" {
  with_server(levels: [(71h, 20), (0h, 20)], () => {
    expect send("manaus", level_request(72h, 23)) == "ERR jump"
  })
}

test "a level that jumps is refused even in place of one for the same time" {
  with_server(levels: [(2h, 20), (1h, 20)], () => {
    expect send("manaus", level_request(1h, 23)) == "ERR jump"
    expect send("captain", "GAUGES") == "OK 2\nmanaus 20.00 1h00m\nitacoatiara silent"
  })
}
