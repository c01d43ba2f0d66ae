// Answers captains' questions, as the lines of a reply. Nothing here waits or changes anything.
import ./chart { Chart, Water }
import ./crosscheck
import ./grid { Cell }
import ./refusal { Refusal }
import ./river { River }
import ./route
import ./soundings { Sounding }
import ./state { State }
import ./units { Name }

pub fn landings(river: River) -> List<Text> {
  river.landings.map(landing => "{landing.name} {landing.cell.center_text()}")
}

pub fn gauges(state: State, river: River, now: Moment) -> List<Text> {
  river.gauges.map(gauge => {
    if state.latest_report(gauge.name) is some(latest) and latest.is_current(now) {
      "{gauge.name} {latest.height} {age_text(latest.taken, now)}"
    } else {
      "{gauge.name} silent"
    }
  })
}

// Lists the boats whose tracks cross another's.
pub fn boats(state: State, river: River, now: Moment) -> List<Text> {
  chart.tallies_of(state.evidence(river, now))
    .map(
      (
        boat,
        tally,
      ) => "{boat} {tally.standing().name} {tally.agreeing} {tally.deep} {tally.shallow}"
    )
    .sorted()
}

fn draw_chart(state: State, river: River, now: Moment) -> Chart {
  spec evidence = state.evidence(river, now)
  spec tallies = chart.tallies_of(evidence)

  // A cell is charted only if the store has a trusted boat's sounding of it, under 14 days old.
  claim every cell, water in result {
    now - water.visited < 14 * 24h and any boat: Name {
      state.has_sounded(boat, water.visited, cell) and crosscheck.standing(tallies, boat).is_trusted
    }
  }

  // Until it expires, each line that an upload stored limits the depth of its cell, unless its boat
  // is outvoted and a trusted one has been there since. If its boat is trusted, the cell is open.
  claim every boat: Name {
    every line: Sounding {
      taken = soundings.period_start(line.taken)
      standing = crosscheck.standing(tallies, boat)
      if state.holds(boat, line) and now - taken < 14 * 24h {
        match (evidence.history_for(line.cell), result.get(line.cell)) {
          (some(history), some(water)) => water.depth.units
              <= line.depth.units + history.least_rise(taken, now).units
            or (standing is :reads_shallow and taken < water.visited)
          (some(_), none) => not standing.is_trusted
          (none, water) => water is none
        }
      }
    }
  }

  chart.draw(state.evidence(river, now))
}

pub fn deepest_route(state: State, river: River, from: Cell, to: Cell, now: Moment) -> List<Text> {
  waters = draw_chart(state, river, now)
  found = route.find(waters, from, to)
  stalest = found.cells.min_by(cell => waters[cell].visited) else panic("a route has a cell")
  var lines: List<Text> = [
    "depth {found.depth}",
    "shallowest {water_text(found.shallowest, waters[found.shallowest], now)}",
    "stalest {water_text(stalest, waters[stalest], now)}",
  ]
  for cell in found.cells { lines.push("via {water_text(cell, waters[cell], now)}") }
  lines
}

pub fn depth(state: State, river: River, cell: Cell, now: Moment) -> List<Text> {
  water = draw_chart(state, river, now).get(cell) else fail Refusal.unmeasured
  [water_text(cell, water, now)]
}

fn water_text(cell: Cell, water: Water, now: Moment) -> Text {
  ages = "{age_text(water.sounded, now)} {age_text(water.visited, now)}"
  "{cell.center_text()} {water.depth} {ages}"
}

// An age is rounded down to the minute. A sender's clock may be a little ahead, which shows as 0.
fn age_text(time: Moment, now: Moment) -> Text {
  minutes = max(now - time, 0s) / 1m
  "{minutes / 60}h{(minutes % 60).zero_pad(2)}m"
}
