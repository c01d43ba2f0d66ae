// Parses the lines that clients send. README.md lists the commands.
import time
import ./access { Role }
import ./grid { Cell, Degrees, Latitude, Longitude, Position }
import ./levels { Report }
import ./refusal { Refusal }
import ./soundings { Sounding }
import ./units { Depth, Height, Meters }

type UploadSize = Int where 0 <= it <= 5_000

pub type Request =
  | login(role: Role, token: Text)
  | level(Report)
  | upload(line_count: UploadSize)
  | landings
  | gauges
  | boats
  | depth(Cell)
  | route(from: Text, to: Text)

pub fn parse_request(line: [u8]) -> Request {
  text = line.utf8() else fail Refusal.unknown
  match text.words().list() {
    ["BOAT", token] => :login(:boat, token)
    ["GAUGE", token] => :login(:gauge, token)
    ["LEVEL", taken, height] =>
      :level(Report { taken: parse_time(taken), height: parse_height(height) })
    // Without a count, there's no telling where the next request begins.
    ["UPLOAD", count] => :upload(parse_upload_size(count) else fail Refusal.unknown)
    ["LANDINGS"] => :landings
    ["GAUGES"] => :gauges
    ["BOATS"] => :boats
    ["DEPTH", latitude, longitude] => :depth(parse_cell(latitude, longitude))
    ["ROUTE", from, to] => :route(from, to)
    else => fail Refusal.unknown
  }
}

pub fn parse_sounding(line: [u8]) -> Sounding {
  text = line.utf8() else fail Refusal.bad
  [taken, latitude, longitude, depth] = text.words().list() else fail Refusal.bad
  Sounding {
    taken: parse_time(taken),
    cell: parse_cell(latitude, longitude),
    depth: Depth.of(parse_meters(depth)) else fail Refusal.bad,
  }
}

fn parse_upload_size(word: Str) -> UploadSize? { UploadSize.of(try word.parse_digits(10)) }

fn parse_cell(latitude: Str, longitude: Str) -> Cell {
  Position {
    latitude: Latitude.of(parse_degrees(latitude)) else fail Refusal.bad,
    longitude: Longitude.of(parse_degrees(longitude)) else fail Refusal.bad,
  }.cell()
}

fn parse_degrees(word: Str) -> Degrees { Degrees.read(word) else fail Refusal.bad }

fn parse_time(word: Str) -> Moment { time.parse(word) else fail Refusal.bad }

fn parse_meters(word: Str) -> Meters { Meters.read(word) else fail Refusal.bad }

fn parse_height(word: Str) -> Height { Height.of(parse_meters(word)) else fail Refusal.bad }
