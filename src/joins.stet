// Joins the legs that are too short to steer, by leaving out the waypoints between them.
import ./chart { Chart }
import ./grid { Cell, Line }
import ./legs { Leg }

// Whether the joined legs are the others with some waypoints left out, and none added or moved.
pub spec fn only_leave_out(joined: [Leg], steered: [Leg]) -> Bool {
  opaque
  any cuts: Cuts {
    are_runs(joined.map(leg => leg.line), steered, cuts, steered.size)
  }
}

// The places of the waypoints that are kept, where 0 is the start.
spec data Cuts { places: [Int] }

// Whether the lines stand for the first `count` legs, each for the run of them between two cuts.
spec fn are_runs(lines: [Line], steered: [Leg], cuts: Cuts, count: Int) -> Bool {
  places = cuts.places
  places.size == lines.size + 1
    and places[0] == 0
    and places[lines.size] == count
    and every i, line in lines {
      0 <= places[i] < places[i + 1] <= steered.size
        and line.from == steered[places[i]].line.from
        and line.to == steered[places[i + 1] - 1].line.to
    }
}

// `usable` has just the cells that a leg may touch, and `shortest` is in meters.
pub fn join_short(usable: Chart, take steered: List<Leg>, shortest: Int) -> List<Leg> {
  proved require every leg in steered { leg.is_true_to(usable) }
  proved require every _, water in usable { water.depth >= 0 }
  claim every leg in result { leg.is_true_to(usable) }
  claim if shortest == 0 { result == old steered } else { only_leave_out(result, old steered) }
  claim every from: Cell {
    every to: Cell {
      if legs.lead(old steered, from, to) { legs.lead(result, from, to) }
    }
  }

  if shortest == 0 { return steered }

  // A leg that cuts across a bar may clear it once it's joined again, so only the end result is
  // judged at first.
  var lines = join(steered, shortest, _ => true)
  if lines.any(line => survey(usable, line) is none) {
    _ = take lines
    lines = join(steered, shortest, line => survey(usable, line) is not none)
  }

  _ = take steered  // The longest plan has no room for both sets of legs.
  survey_all(usable, lines) else panic("each line is a leg's, or has been surveyed")
}

// README.md's two steps, but for the joins whose lines `is_allowed` refuses.
fn join(steered: [Leg], shortest: Int, is_allowed: pure fn(Line) -> Bool) -> List<Line> {
  claim any cuts: Cuts { are_runs(result, steered, cuts, steered.size) }
  claim every line in result {
    is_allowed(line) or any leg in steered { leg.line == line }
  }

  var lines = List<Line>()
  spec var cuts = Cuts { places: [0] }
  for at, leg in steered {
    invariant are_runs(lines, steered, cuts, at)

    follows_short = lines.last() is some(last) and last.length() < shortest
    lines.push(leg.line)
    if follows_short { join_last_two(edit lines, is_allowed) }
    spec cuts = Cuts { places: cuts.places[..lines.size] + [at + 1] }
  }

  if lines.size >= 2 and lines[lines.size - 1].length() < shortest {
    join_last_two(edit lines, is_allowed)
    spec cuts = Cuts { places: cuts.places[..lines.size] + [steered.size] }
  }

  prove are_runs(lines, steered, cuts, steered.size)
  lines
}

fn join_last_two(edit lines: List<Line>, is_allowed: pure fn(Line) -> Bool) {
  require lines.size >= 2

  joined = Line { from: lines[lines.size - 2].from, to: lines[lines.size - 1].to }
  if is_allowed(joined) {
    lines.truncate(lines.size - 2)
    lines.push(joined)
  }
}

// Returns none if any of the lines touches a cell that isn't usable.
fn survey_all(usable: Chart, lines: [Line]) -> List<Leg>? {
  claim if result is some(surveyed) {
    surveyed.map(leg => leg.line) == lines and every leg in surveyed { leg.is_true_to(usable) }
  }

  claim if result is none {
    any line in lines { survey(usable, line) is none }
  }

  var surveyed = List<Leg>()
  for line in lines { surveyed.push(try survey(usable, line)) }
  surveyed
}

// A joined leg may touch any usable cell, even one that's shallower than the way.
fn survey(usable: Chart, line: Line) -> Leg? { legs.survey(usable, line, least_depth: 0) }
