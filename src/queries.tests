import ./grid { Degrees, Position }
import ./levels { Report }
import ./river { Place }
import ./soundings { Sounding }
import ./units { Meters }

const today = Moment.from_seconds(1_800_000_000)

fn cell_at(index: Int) -> Cell { Cell { row: 0, column: 2 * index + 1 } }

// Cells 0 and 1 belong to a gauge where the river has risen 10 cm a day, and cell 2 to one where it
// has fallen 20 cm a day.
const two_reaches = River {
  gauges: [Place { name: "rising", cell: cell_at(0) }, Place { name: "falling", cell: cell_at(3) }],
  landings: [],
}

fn state_with_levels() -> State {
  var state = State.new()
  for days_ago in 0..=16 {
    taken = today - 24h * days_ago
    state.record_level(
      "rising",
      Report { taken, height: Meters.units(2_000 - 10 * days_ago) },
      today,
    )
    state.record_level(
      "falling",
      Report { taken, height: Meters.units(500 + 20 * days_ago) },
      today,
    )
  }

  state
}

type Boat = ana | bela | cida
type CellIndex = Int where 0 <= it <= 2
type Days = Int where 0 <= it <= 15
type Centimeters = Int where 0 <= it <= 900
type Pass { boat: Boat, cell: CellIndex, days_ago: Days, depth: Centimeters }

// Three cells are too few crossings for any boat to be doubted.
fn plain_depth(passes: [Pass]) -> Text {
  var depths = List<Int>()
  for cell in 0..3 {
    daily_rise = if cell < 2 { 10 } else { -20 }
    fresh = passes.filter(pass => pass.cell == cell and pass.days_ago < 14)
    least =
      fresh.map(pass => pass.depth + daily_rise * pass.days_ago).min() else return "unmeasured"
    depths.push(least)
  }

  least = depths.sorted()[0]
  if least <= 0 { "dry" } else { "depth {least / 100}.{(least % 100).zero_pad(2)}" }
}

test "from uploads to the reply, a route's depth is that of a plain version" (passes: List<Pass>) {
  var state = state_with_levels()
  for pass in passes {
    taken = today - 24h * pass.days_ago
    sounding = Sounding { taken, cell: cell_at(pass.cell), depth: Meters.units(pass.depth) }

    // It's uploaded when it's taken, so that it can expire in the store.
    expect state.record_upload(pass.boat.name, [sounding], two_reaches, taken).is_empty()
  }

  answer = deepest_route(state, two_reaches, cell_at(0), cell_at(2), today)[0] catch reason {
    reason.name
  }

  expect answer == plain_depth(passes)
}

test "one boat's track is a route, whatever its heading" {
  heading = F64(each(0..36) * 10).to_radians()
  track = List.filled_by(100, step => {
    north = (250_000.0 * F64(step) * heading.cos()).to_int() else panic("it's finite")
    east = (250_000.0 * F64(step) * heading.sin()).to_int() else panic("it's finite")
    Position { latitude: Degrees.units(north), longitude: Degrees.units(east) }.cell()
  })

  var state = state_with_levels()
  upload = track.map(cell => some(Sounding { taken: today, cell, depth: 7 }))
  expect state.record_upload("ana", upload, two_reaches, today).is_empty()
  expect deepest_route(state, two_reaches, track[0], track[99], today)[0] == "depth 7.00"
}
