// Parses the lines that clients send. README.md lists the commands.
import time
import ./access { Role }
import ./grid { Cell, Degrees, Latitude, Longitude, Position }
import ./levels { Report }
import ./plan { Limits, Need, Shortest }
import ./refusal { Refusal }
import ./river { End }
import ./soundings { lifetime, Sounding }
import ./units { Depth, Height, Meters }

type UploadSize = Int where 0 <= it <= 5_000
type Hours = Int where 1 <= it <= 336

pub type Request =
  | login(role: Role, token: Text)
  | level(Report)
  | upload(line_count: UploadSize)
  | landings
  | gauges
  | boats
  | depth(Cell)
  | route(from: Text, to: Text)
  | plan(from: End, to: End, limits: Limits)

pub fn parse_request(line: [u8]) -> Request {
  text = line.utf8() else fail Refusal.unknown
  match text.words().list() {
    ["BOAT", token] => :login(:boat, token)
    ["GAUGE", token] => :login(:gauge, token)
    ["LEVEL", taken, height] =>
      :level(Report { taken: parse_time(taken), height: parse_height(height) })
    // Without a count, there's no telling where the next request begins.
    ["UPLOAD", count] => :upload(parse_upload_size(count) else fail Refusal.unknown)
    ["LANDINGS"] => :landings
    ["GAUGES"] => :gauges
    ["BOATS"] => :boats
    ["DEPTH", latitude, longitude] => :depth(parse_cell(latitude, longitude))
    ["ROUTE", from, to] => :route(from, to)
    ["PLAN", from, to, need] => parse_plan(from, to, need, lifetime)
    ["PLAN", from, to, need, hours] => parse_plan(from, to, need, parse_max_age(hours))
    ["PLAN", from, to, need, hours, shortest] =>
      parse_plan(from, to, need, parse_max_age(hours), parse_shortest(shortest))
    else => fail Refusal.unknown
  }
}

fn parse_plan(from: Str, to: Str, need: Str, max_age: Duration, shortest: Shortest = 0) -> Request {
  limits = Limits { need: Need.of(parse_meters(need)) else fail Refusal.bad, max_age, shortest }
  :plan(parse_end(from), parse_end(to), limits)
}

// No landing's name has a comma.
fn parse_end(word: Str) -> End {
  match word.cut(',') {
    (latitude, some(longitude)) => :position(parse_cell(latitude, longitude))
    (name, none) => :landing(name)
  }
}

fn parse_max_age(word: Str) -> Duration { 1h * (Hours.of(parse_whole(word)) else fail Refusal.bad) }

fn parse_shortest(word: Str) -> Shortest { Shortest.of(parse_whole(word)) else fail Refusal.bad }

fn parse_whole(word: Str) -> Int { word.parse_digits(10) else fail Refusal.bad }

pub fn parse_sounding(line: [u8]) -> Sounding {
  text = line.utf8() else fail Refusal.bad
  [taken, latitude, longitude, depth] = text.words().list() else fail Refusal.bad
  Sounding {
    taken: parse_time(taken),
    cell: parse_cell(latitude, longitude),
    depth: Depth.of(parse_meters(depth)) else fail Refusal.bad,
  }
}

fn parse_upload_size(word: Str) -> UploadSize? { UploadSize.of(try word.parse_digits(10)) }

fn parse_cell(latitude: Str, longitude: Str) -> Cell {
  Position {
    latitude: Latitude.of(parse_degrees(latitude)) else fail Refusal.bad,
    longitude: Longitude.of(parse_degrees(longitude)) else fail Refusal.bad,
  }.cell()
}

fn parse_degrees(word: Str) -> Degrees { Degrees.read(word) else fail Refusal.bad }

fn parse_time(word: Str) -> Moment { time.parse(word) else fail Refusal.bad }

fn parse_meters(word: Str) -> Meters { Meters.read(word) else fail Refusal.bad }

fn parse_height(word: Str) -> Height { Height.of(parse_meters(word)) else fail Refusal.bad }
