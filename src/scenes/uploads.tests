// What the server does with a boat's upload.
import tasks
import server/scenarios { close, move_clock, stored_rows, wait, write_bytes }
import ./scene {
  depth_at_west, eastward, found_at, reach, route_depth, send, south, upload, upload_request,
  with_server,
}

with scenarios

test "an upload's reply lists the lines that were skipped" {
  with_server(levels: [], () => {
    request = """
      UPLOAD 10
      2027-03-01T09:04:00Z -3.123456789 -60 5
      2027-03-01T09:06:00Z -3 -60 5
      2027-02-15T09:09:59Z -3 -60 5
      2027-02-15T09:10:00Z -3 -60 0
      2027-03-01T09:00:00Z 0 0 5
      2027-03-01T09:00:00Z -91 -60 5
      2027-03-01T09:00:00Z -3 -60 -0.01
      2027-03-01T09:00:00Z -3 -60 200.01
      2027-03-01T09:00:00Z -3 -60
      LANDINGS
      """
    expect send("ana", request)
      == "OK 8\n2 future\n3 expired\n5 no_gauge\n6 bad\n7 bad\n8 bad\n9 bad\n10 bad"
    expect send("ana", "UPLOAD 0") == "OK 0"
  })
}

test "a burst of noise in an upload doesn't hold back the shoal after it" {
  with_server(() => {
    shoal = "2027-03-01T09:00:00Z -3.14025 -60.02 2"
    expect send("ana", "UPLOAD 2\n{"x".repeat(600)}\n{shoal}") == "OK 1\n1 bad"
    expect depth_at_west() == "2.00 0h00m 0h00m"
  })
}

type NoiseSize = Int where 0 <= it <= 2_000

test "whatever an upload's other lines hold, they're listed and its soundings are saved" (
  noise: List<u8>,
  padding: NoiseSize,
) {
  with_server(levels: [(0h, 20)], () => {
    line = concat([noise.filter(byte => byte != '\n'), "?".repeat(padding)])
    soundings = upload_request(reach(6, 0h, [south(1, 2, 0h)])).trim_prefix("UPLOAD 12")
    request = concat(["UPLOAD 14\n", line, soundings, "\n", line, "\n"])
    expect write_bytes("ana", request, 10s).bytes() == "OK 2\n1 bad\n14 bad\n"
    expect route_depth() == "depth 2.00"
    expect send("ana", "UPLOAD 0") == "OK 0"
  })
}

test "an upload that's cut off partway through a line saves nothing" {
  with_server(() => {
    cut_off = upload_request(eastward([5, 12])).trim_suffix("2.00")
    expect write_bytes("ana", cut_off, 1s).bytes() == ""
    close("ana")
    wait(1s)
    expect depth_at_west() == "ERR unmeasured"
  })
}

test "when boats upload at once, the shallowest sounding wins" {
  found = [south(0, 7, 0h), south(0, 3, 0h), south(0, 5, 0h)]
  with_server(() => {
    simulate(only: [], () => {
      _ = tasks.map_index(3, i => {
        upload(["ana", "bo", "cy"][i], [found[i]])
        expect depth_at_west() is "3.00 0h00m 0h00m" | "5.00 0h00m 0h00m" | "7.00 0h00m 0h00m"
      })
    })

    expect depth_at_west() == "3.00 0h00m 0h00m"
  })
}

test "expired soundings leave the disk" {
  with_server(() => {
    upload("ana", eastward([6, 6, 6], 335h + 30m))
    upload("ana", eastward([6], 1h))
    expect stored_rows("soundings").size == 4
    wait(50m, jumps: 10)
    expect stored_rows("soundings").size == 1
  })
}

test "a boat whose soundings have just expired can report a shoal" {
  set_time_limit(120s)
  with_server(() => {
    // These fill her quota, and expire at 09:10.
    for row in 1..=50 {
      upload("ana", List.filled_by(5_000, step => found_at(row, step - 2_000, 6, 335h + 50m)))
    }

    shoal = [south(0, 1, -10m)]
    move_clock(9m)
    expect send("ana", upload_request(shoal)) == "ERR full"
    move_clock(1m + 1s)
    upload("ana", shoal)
    expect depth_at_west() == "1.00 0h00m 0h00m"
  })
}
