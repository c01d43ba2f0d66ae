// Joins the legs that are too short to steer, by leaving out the waypoints between them.
import ./chart { Chart }
import ./grid { Line }
import ./legs { Leg }

// `usable` has just the cells that a leg may touch, and `shortest` is in meters.
pub fn join_short(usable: Chart, take steered: List<Leg>, shortest: Int) -> List<Leg> {
  if shortest == 0 { return steered }

  // A leg that cuts across a bar may clear it once it's joined again, so only the end result is
  // judged at first.
  if survey_all(usable, join(steered, shortest, _ => true)) is some(joined) { return joined }

  lines = join(steered, shortest, line => survey(usable, line) is not none)
  survey_all(usable, lines) else panic("each line is a leg's, or has been surveyed")
}

// README.md's two steps, but for the joins whose lines `is_allowed` refuses.
fn join(steered: [Leg], shortest: Int, is_allowed: pure fn(Line) -> Bool) -> List<Line> {
  var lines = List<Line>()
  for leg in steered {
    follows_short = lines.last() is some(last) and last.length() < shortest
    lines.push(leg.line)
    if follows_short { join_last_two(edit lines, is_allowed) }
  }

  if lines.size >= 2 and lines[lines.size - 1].length() < shortest {
    join_last_two(edit lines, is_allowed)
  }

  lines
}

fn join_last_two(edit lines: List<Line>, is_allowed: pure fn(Line) -> Bool) {
  require lines.size >= 2

  joined = Line { from: lines[lines.size - 2].from, to: lines[lines.size - 1].to }
  if is_allowed(joined) {
    lines.truncate(lines.size - 2)
    lines.push(joined)
  }
}

// Returns none if any of the lines touches a cell that isn't usable.
fn survey_all(usable: Chart, lines: [Line]) -> List<Leg>? {
  var surveyed = List<Leg>()
  for line in lines { surveyed.push(try survey(usable, line)) }
  surveyed
}

// A joined leg may touch any usable cell, even one that's shallower than the way.
fn survey(usable: Chart, line: Line) -> Leg? { legs.survey(usable, line, least_depth: 0) }
