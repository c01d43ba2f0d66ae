// Answers captains' questions, as the lines of a reply. Nothing here waits or changes anything.
import ./chart { Chart }
import ./crosscheck { Tallies }
import ./grid { Cell }
import ./legs { Leg }
import ./plan { Limits, Obstacle, Plan }
import ./refusal { Refusal, RefusalAt }
import ./river { River }
import ./route { Route }
import ./soundings { Sounding }
import ./state { State }
import ./units { Name }

pub fn landings(river: River) -> List<Text> {
  river.landings.map(landing => "{landing.name} {landing.cell.center_text()}")
}

pub fn gauges(state: State, river: River, now: Moment) -> List<Text> {
  river.gauges.map(gauge => {
    if state.latest_report(gauge.name) is some(latest) and latest.is_current(now) {
      "{gauge.name} {latest.height} {age_text(latest.taken, now)}"
    } else {
      "{gauge.name} silent"
    }
  })
}

// Lists the boats whose tracks cross another's.
pub fn boats(state: State, river: River, now: Moment) -> List<Text> {
  chart.tallies_of(state.evidence(river, now))
    .map(
      (
        boat,
        tally,
      ) => "{boat} {tally.standing().name} {tally.agreeing} {tally.deep} {tally.shallow}"
    )
    .sorted()
}

fn draw_chart(state: State, river: River, now: Moment) -> Chart {
  spec evidence = state.evidence(river, now)
  spec tallies = chart.tallies_of(evidence)

  // A cell is charted only if the store has a trusted boat's sounding of it, under 14 days old.
  claim every cell, water in result {
    now - water.visited < 14 * 24h and any boat: Name {
      state.has_sounded(boat, water.visited, cell) and crosscheck.standing(tallies, boat).is_trusted
    }
  }

  // Until it expires, each line that an upload stored limits the depth of its cell, unless its boat
  // is outvoted and a confirmed one has been there since. If its boat is trusted, the cell is open.
  claim every boat: Name {
    every line: Sounding {
      taken = soundings.period_start(line.taken)
      standing = crosscheck.standing(tallies, boat)
      if state.holds(boat, line) and now - taken < 14 * 24h {
        match (evidence.history_for(line.cell), result.get(line.cell)) {
          (some(history), some(water)) => water.depth.units
              <= line.depth.units + history.least_rise(taken, now)
            or (standing is :reads_shallow and is_rechecked(state, tallies, line.cell, taken))
          (some(_), none) => not standing.is_trusted
          (none, water) => water is none
        }
      }
    }
  }

  stored = state.evidence(river, now)
  prove every (_, sounding) in stored.soundings {
    if stored.is_rechecked(sounding, tallies) {
      is_rechecked(state, tallies, sounding.cell, sounding.taken)
    }
  }

  chart.draw(stored)
}

// Whether the store has a confirmed boat's sounding of the cell, from a later ten minutes.
spec fn is_rechecked(state: State, tallies: Tallies, cell: Cell, taken: Moment) -> Bool {
  any boat: Name {
    any later: Moment {
      state.has_sounded(boat, later, cell)
        and later > taken
        and crosscheck.standing(tallies, boat) is :confirmed
    }
  }
}

pub fn deepest_route(state: State, river: River, from: Cell, to: Cell, now: Moment) -> List<Text> {
  spec drawn = draw_chart(state, river, now)

  // A captain reads the route that `route.find` is proved to give, or else its refusal.
  claim if route.find(drawn, from, to) returns found {
    succeeds and shows_route(result, found, drawn, now)
  }

  claim if route.find(drawn, from, to) fails reason { fails reason }

  waters = draw_chart(state, river, now)
  route_lines(route.find(waters, from, to), waters, now)
}

fn route_lines(found: Route, waters: Chart, now: Moment) -> List<Text> {
  claim shows_route(result, found, waters, now)

  stalest = found.cells.min_by(cell => waters[cell].visited) else panic("a route has a cell")
  var lines: List<Text> = [
    "depth {found.depth}",
    cell_line("shallowest ", found.shallowest, waters, now),
    cell_line("stalest ", stalest, waters, now),
  ]
  spec summary = lines
  for at, cell in found.cells {
    invariant lines.size == 3 + at and lines[..3] == summary
    invariant every i in 0..at {
      shows_cell(lines[3 + i], "via ", found.cells[i], waters, now)
    }

    lines.push(cell_line("via ", cell, waters, now))
  }

  lines
}

pub fn passage(
  state: State,
  river: River,
  from: Cell,
  to: Cell,
  limits: Limits,
  now: Moment,
) -> List<Text> {
  spec drawn = draw_chart(state, river, now)

  // A captain reads the plan that `plan.find` is proved to give, or else its obstacle.
  claim if plan.find(drawn, from, to, limits, now) returns found {
    succeeds and shows_plan(result, found, drawn, now)
  }

  claim if plan.find(drawn, from, to, limits, now) fails obstacle {
    fails refusal and shows_obstacle(refusal, obstacle, drawn, now)
  }

  waters = draw_chart(state, river, now)
  found = plan.find(waters, from, to, limits, now) catch obstacle {
    fail refusal_for(obstacle, waters, now)
  }

  plan_lines(found, waters, now)
}

fn plan_lines(found: Plan, waters: Chart, now: Moment) -> List<Text> {
  claim shows_plan(result, found, waters, now)

  var lines: List<Text> = [
    "depth {waters[found.shallowest].depth}",
    "distance {found.legs.sum(leg => leg.line.length())}",
    cell_line("shallowest ", found.shallowest, waters, now),
    cell_line("stalest ", found.stalest, waters, now),
    "start {found.start.center_text()}",
  ]
  spec summary = lines
  for at, leg in found.legs {
    invariant lines.size == 5 + at and lines[..5] == summary
    invariant every i in 0..at { shows_leg(lines[5 + i], found.legs[i], waters) }

    lines.push(leg_line(leg, waters))
  }

  lines
}

fn leg_line(leg: Leg, waters: Chart) -> Text {
  claim shows_leg(result, leg, waters)

  course = "{leg.line.heading().zero_pad(3)} {leg.line.length()}"
  "leg {leg.line.to.center_text()} {course} {waters[leg.shallowest].depth}"
}

fn refusal_for(obstacle: Obstacle, waters: Chart, now: Moment) -> RefusalAt {
  claim shows_obstacle(result, obstacle, waters, now)

  match obstacle {
    :unmeasured(cell) => RefusalAt { reason: :unmeasured, place: cell.center_text() }
    :shallow(cell) => RefusalAt { reason: :shallow, place: cell_line("", cell, waters, now) }
    :stale(cell) => RefusalAt { reason: :stale, place: cell_line("", cell, waters, now) }
  }
}

pub fn depth(state: State, river: River, cell: Cell, now: Moment) -> List<Text> {
  spec drawn = draw_chart(state, river, now)
  claim if drawn.has(cell) {
    succeeds and result.size == 1 and shows_cell(result[0], "", cell, drawn, now)
  } else {
    fails :unmeasured
  }

  waters = draw_chart(state, river, now)
  if not waters.has(cell) { fail Refusal.unmeasured }
  [cell_line("", cell, waters, now)]
}

// Whether these lines are README.md's reply to ROUTE.
spec fn shows_route(lines: [Text], found: Route, waters: Chart, now: Moment) -> Bool {
  lines.size == 3 + found.cells.size
    and lines[0] == "depth {found.depth}"
    and shows_cell(lines[1], "shallowest ", found.shallowest, waters, now)
    and (any stalest in found.cells {
      shows_cell(lines[2], "stalest ", stalest, waters, now)
        and is_stalest(stalest, found.cells, waters)
    })
    and every i, cell in found.cells { shows_cell(lines[3 + i], "via ", cell, waters, now) }
}

// Whether these lines are README.md's reply to PLAN, leaving out its distance.
spec fn shows_plan(lines: [Text], found: Plan, waters: Chart, now: Moment) -> Bool {
  lines.size == 5 + found.legs.size
    and waters.has(found.shallowest)
    and lines[0] == "depth {waters[found.shallowest].depth}"
    and shows_cell(lines[2], "shallowest ", found.shallowest, waters, now)
    and shows_cell(lines[3], "stalest ", found.stalest, waters, now)
    and lines[4] == "start {found.start.center_text()}"
    and every i, leg in found.legs { shows_leg(lines[5 + i], leg, waters) }
}

spec fn shows_leg(line: Text, leg: Leg, waters: Chart) -> Bool {
  opaque
  water = waters.get(leg.shallowest) else return false
  (heading, length) = (leg.line.heading().zero_pad(3), leg.line.length())
  line == "leg {leg.line.to.center_text()} {heading} {length} {water.depth}"
}

spec fn shows_obstacle(refusal: RefusalAt, obstacle: Obstacle, waters: Chart, now: Moment) -> Bool {
  match obstacle {
    :unmeasured(cell) => refusal.reason is :unmeasured and refusal.place == cell.center_text()
    :shallow(cell) =>
      refusal.reason is :shallow and shows_cell(refusal.place, "", cell, waters, now)
    :stale(cell) => refusal.reason is :stale and shows_cell(refusal.place, "", cell, waters, now)
  }
}

spec fn is_stalest(cell: Cell, cells: [Cell], waters: Chart) -> Bool {
  waters.has(cell) and every other in cells {
    waters.has(other) and waters[cell].visited <= waters[other].visited
  }
}

// Whether a line is this label, and then README.md's CELL.
spec fn shows_cell(line: Text, label: Str, cell: Cell, waters: Chart, now: Moment) -> Bool {
  opaque
  water = waters.get(cell) else return false
  (sounded, visited) = (age_text(water.sounded, now), age_text(water.visited, now))
  line == "{label}{cell.center_text()} {water.depth} {sounded} {visited}"
}

fn cell_line(label: Str, cell: Cell, waters: Chart, now: Moment) -> Text {
  claim shows_cell(result, label, cell, waters, now)

  water = waters[cell]
  ages = "{age_text(water.sounded, now)} {age_text(water.visited, now)}"
  "{label}{cell.center_text()} {water.depth} {ages}"
}

// An age is rounded down to the minute. A sender's clock may be a little ahead, which shows as 0.
fn age_text(time: Moment, now: Moment) -> Text {
  minutes = max(now - time, 0s) / 1m
  "{minutes / 60}h{(minutes % 60).zero_pad(2)}m"
}
