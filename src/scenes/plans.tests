// What a captain gets for PLAN.
import tasks
import server/scenarios { move_clock, write_bytes }
import /src/units { Meters }
import ./scene {
  eastward, Found, found_at, plan, reach, route_depth, send, south, upload, with_server,
}

with scenarios

// A sounding in the row that's just north of the reach.
fn middle(step: Int, depth: Meters = 5, age: Duration = 2h) -> Found {
  found_at(1, step, depth, age)
}

// Returns a plan's depth, distance and legs.
fn legs_of(words: Str) -> List<Text> {
  lines = plan(words).lines().map(line => Text(line))
  expect lines[0] == "OK {lines.size - 1}"
  lines[1..3] + lines[6..]
}

test "a captain gets a plan, its shallowest spot and the age of its evidence" {
  with_server(() => {
    upload("ana", reach(changes: [south(6, 3.20), south(3, age: 30h)]))
    expect plan("west east 3.20") == """
      OK 6
      depth 3.20
      distance 610
      shallowest -3.14025 -60.01700 3.20 2h00m 2h00m
      stalest -3.14025 -60.01850 5.00 30h00m 30h00m
      start -3.14025 -60.02000
      leg -3.14025 -60.01450 090 610 3.20
      """
    expect legs_of("east west 3.20")
      == ["depth 3.20", "distance 610", "leg -3.14025 -60.02000 270 610 3.20"]
    expect plan("west east 3.21") == "ERR shallow -3.14025 -60.01700 3.20 2h00m 2h00m"
  })
}

test "a bar that has dried out is too shallow for a plan" {
  with_server(() => {
    upload("ana", reach(changes: [south(6, 0), south(3, age: 30h)]))
    expect send("captain", "ROUTE west east") == "ERR dry"
    expect plan("west east 1") == "ERR shallow -3.14025 -60.01700 0.00 2h00m 2h00m"
  })
}

test "a plan's values are checked before its landings" {
  with_server(() => {
    upload("ana", reach())
    for words in [
      "west east 0",
      "west east 200.01",
      "west east 3 0",
      "west east 3 337",
      "west east 3 1.5",
      "west 91,0 3",
      "nowhere east 0",
      "nowhere 0,181 3",
      "nowhere east 3 x",
      "west -3.14, 3",
      "west -3.14,-60,0 3",
      "west east 3.001",
    ] {
      expect plan(words) == "ERR bad"
    }

    for words in ["nowhere east 3", "west -3.14 3"] { expect plan(words) == "ERR no_landing" }
    expect legs_of("west east 0.01 336")[0] == "depth 5.00"
    expect plan("west west 200 1") == "ERR shallow -3.14025 -60.02000 5.00 2h00m 2h00m"
    expect plan(each("west east", "west east 3 336 100 1")) == "ERR unknown"
  })
}

const around_the_shoal: List<Text> = [
  "depth 5.00",
  "distance 654",
  "leg -3.14025 -60.01750 090 277 5.00",
  "leg -3.13975 -60.01725 027 62 5.00",
  "leg -3.14025 -60.01600 112 149 5.00",
  "leg -3.14025 -60.01450 090 166 5.00",
]

test "a plan crosses a shoal that's deep enough, though a route goes around it" {
  with_server(() => {
    upload("ana", reach(changes: [south(6, 4), middle(5), middle(6)]))
    expect route_depth() == "depth 5.00"
    expect legs_of("west east 4")
      == ["depth 4.00", "distance 610", "leg -3.14025 -60.01450 090 610 4.00"]
    expect legs_of("west east 4.01") == around_the_shoal
  })
}

test "no leg cuts across a shoal that the way goes around, even if it's usable" {
  with_server(() => {
    upload("ana", reach(changes: [south(6, 2), middle(5), middle(6)]))
    expect legs_of("west east 1.50") == around_the_shoal
  })
}

// A leg from `west` to the cell two rows north of it runs along the edge of `middle(-1)`.
const bend: List<Found> = [south(0), middle(0), found_at(2, 0)]

const around_the_bend: List<Text> = [
  "depth 5.00",
  "distance 124",
  "leg -3.13975 -60.01975 027 62 5.00",
  "leg -3.13925 -60.02000 333 62 5.00",
]

test "a leg runs along the edge of a cell only if that's as deep as the way" {
  straight: List<Text> = ["depth 5.00", "distance 111", "leg -3.13925 -60.02000 000 111 5.00"]
  (found, expected) = each(
    (bend, around_the_bend),
    (bend + [middle(-1, 4)], around_the_bend),
    (bend + [middle(-1, 5)], straight),
  )
  with_server(() => {
    upload("ana", found)
    expect legs_of("west -3.1392,-60.0201 3") == expected
  })
}

test "a plan uses only cells that were sounded within the hours allowed" {
  with_server(() => {
    upload("ana", reach(changes: [south(3, age: 30h)]))
    expect legs_of("west east 3 31")
      == ["depth 5.00", "distance 610", "leg -3.14025 -60.01450 090 610 5.00"]
    expect plan("west east 3 30") == "ERR stale -3.14025 -60.01850 5.00 30h00m 30h00m"
  })
}

test "a shoal still counts when it's older than the hours allowed" {
  with_server(() => {
    upload("ana", reach(changes: [south(3, age: 30h)]) + [south(6, 2, 100h)])
    for hours in [31, 30] {
      expect plan("west east 3 {hours}") == "ERR shallow -3.14025 -60.01700 2.00 100h00m 2h00m"
    }

    // What's too old is the last visit, and not the sounding that gives the depth.
    expect legs_of("west east 2 31")[0] == "depth 2.00"
  })
}

test "without hours, a plan uses every sounding until it expires" {
  with_server(() => {
    upload("ana", reach(changes: [south(3, age: 335h)]))
    expect plan("west east 0.01 335").starts_with("ERR stale -3.14025 -60.01850 ")
    move_clock(59m)
    expect legs_of("west east 0.01").size == 3
    move_clock(1m)
    expect plan("west east 0.01") == "ERR unmeasured -3.14025 -60.01900"
  })
}

test "a captain is told where the measured water ends" {
  with_server(() => {
    upload("ana", reach().filter(it => it != south(7)))
    expect plan("west east 3") == "ERR unmeasured -3.14025 -60.01700"
    expect plan("east west 3") == "ERR unmeasured -3.14025 -60.01600"
    expect plan("-3.1402,-60.0166 east 3") == "ERR unmeasured -3.14025 -60.01650"
    expect plan("west 90,180 3") == "ERR unmeasured -3.14025 -60.01700"
    expect send("captain", "ROUTE west east") == "ERR unmeasured"

    cell = "-3.14025 -60.02000 5.00 2h00m 2h00m"
    expect plan("west west 3")
      == "OK 5\ndepth 5.00\ndistance 0\nshallowest {cell}\nstalest {cell}\nstart -3.14025 -60.02000"
  })
}

test "a long reach is planned in legs of 100 cells" {
  with_server(() => {
    upload("ana", eastward([5; 250]))
    expect legs_of("west -3.14025,-59.8955 3") == [
      "depth 5.00",
      "distance 13799",
      "leg -3.14025 -59.97000 090 5542 5.00",
      "leg -3.14025 -59.92000 090 5542 5.00",
      "leg -3.14025 -59.89550 090 2715 5.00",
    ]
  })
}

test "a plan that's refused leaves the connection open" {
  with_server(() => {
    upload("ana", reach())
    reply = write_bytes("captain", "PLAN west 0,0 3\nPLAN west west 6\nPLAN west west 3 2\n", 10s)
    expect reply.bytes().utf8_lossy() == """
      ERR unmeasured -3.14025 -60.01450
      ERR shallow -3.14025 -60.02000 5.00 2h00m 2h00m
      ERR stale -3.14025 -60.02000 5.00 2h00m 2h00m

      """
    expect not reply.is_closed()
  })
}

test "a plan that's made during an upload shows all of it or none" {
  with_server(() => {
    upload("ana", reach())
    simulate(only: [], () => {
      _ = tasks.map_index(3, i => {
        if i == 1 {
          upload("ana", [south(3, 4, 0h), south(9, 3, 0h)])
        } else {
          expect send("captain-{i}", "PLAN west east 3").lines()[1] is "depth 5.00" | "depth 3.00"
        }
      })
    })

    expect legs_of("west east 3")[0] == "depth 3.00"
  })
}

// ## Joining short legs

test "a plan's depth, shallowest and stalest cells are those of its joined legs" {
  with_server(() => {
    upload("ana", bend + [middle(-1, 4, 30h)])
    for shortest in [63, 1_000] {
      expect plan("west -3.1392,-60.0201 3 336 {shortest}") == """
        OK 6
        depth 4.00
        distance 111
        shallowest -3.13975 -60.02025 4.00 30h00m 30h00m
        stalest -3.13975 -60.02025 4.00 30h00m 30h00m
        start -3.14025 -60.02000
        leg -3.13925 -60.02000 000 111 4.00
        """
    }

    for shortest in [62, 0] {
      expect legs_of("west -3.1392,-60.0201 3 336 {shortest}") == around_the_bend
      expect plan("west -3.1392,-60.0201 3 336 {shortest}") == plan("west -3.1392,-60.0201 3")
    }
  })
}

test "a short leg isn't joined over water that's unmeasured, too shallow or too old" {
  beside: List<Found> = each([], [middle(-1, 2.99)], [middle(-1, age: 30h)])
  with_server(() => {
    upload("ana", bend + beside)
    expect legs_of("west -3.1392,-60.0201 3 30 63") == around_the_bend
  })
}

test "a short leg is joined to the one after it, and again if it's still short" {
  with_server(() => {
    upload("ana", reach(changes: [south(6, 2), middle(5), middle(6)]))
    for shortest in [100, 166] {
      expect legs_of("west east 1.50 336 {shortest}") == [
        "depth 2.00",
        "distance 609",
        "leg -3.14025 -60.01750 090 277 5.00",
        "leg -3.14025 -60.01600 090 166 2.00",
        "leg -3.14025 -60.01450 090 166 5.00",
      ]
    }

    expect legs_of("west east 1.50 336 200") == [
      "depth 2.00",
      "distance 609",
      "leg -3.14025 -60.01750 090 277 5.00",
      "leg -3.14025 -60.01450 090 332 2.00",
    ]
  })
}

test "a boat that needs more than a shoal has is never sent across it by a join" {
  with_server(() => {
    upload("ana", reach(changes: [south(6, 2), middle(5), middle(6)]))
    expect legs_of("west east 2.01 336 100") == around_the_shoal
  })
}

test "a short last leg is joined to the one before it" {
  middle_row = List.filled_by(11, step => middle(step, 4)) + [middle(11)]
  with_server(() => {
    upload("ana", reach(changes: middle_row))
    expect legs_of("west -3.13975,-60.01425 3")[2..]
      == ["leg -3.14025 -60.01450 090 610 5.00", "leg -3.13975 -60.01425 027 62 5.00"]
    expect legs_of("west -3.13975,-60.01425 3 336 100")
      == ["depth 4.00", "distance 640", "leg -3.13975 -60.01425 085 640 4.00"]
  })
}

test "a joined leg may span more than 100 steps" {
  with_server(() => {
    upload("ana", eastward([5; 102]))
    expect legs_of("west -3.14025,-59.9695 3 336 55")[2..]
      == ["leg -3.14025 -59.97000 090 5542 5.00", "leg -3.14025 -59.96950 090 55 5.00"]
    expect legs_of("west -3.14025,-59.9695 3 336 56")[2..]
      == ["leg -3.14025 -59.96950 090 5597 5.00"]
  })
}

test "a plan of one leg, or of none, isn't changed by shortest" {
  with_server(() => {
    upload("ana", reach())
    expect legs_of("west east 3 336 1000")[2..] == ["leg -3.14025 -60.01450 090 610 5.00"]
    expect plan("west west 3 336 1000").starts_with("OK 5\n")
    expect plan("west west 3 336 1000") == plan("west west 3")
  })
}

test "a refusal isn't changed by shortest" {
  with_server(() => {
    upload("ana", reach().filter(it => it != south(7)))
    expect plan("west east 3 336 100") == "ERR unmeasured -3.14025 -60.01700"
  })
}

test "shortest is digits alone, up to 1000, and is checked before the landings" {
  with_server(() => {
    upload("ana", reach())
    for shortest in ["1001", "-1", "1.5", "+1", "-0", "1_0", "x", "99999999999999999999"] {
      expect plan("west east 3 336 {shortest}") == "ERR bad"
    }

    expect plan("west east 3 337 100") == "ERR bad"
    expect plan("nowhere east 3 336 1001") == "ERR bad"
    expect plan("nowhere east 3 336 100") == "ERR no_landing"
  })
}
