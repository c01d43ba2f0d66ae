// Parses the lines that clients send. README.md lists the commands.
import time
import ./access { Role }
import ./levels { Report }
import ./refusal { Refusal }
import ./units { Height, Meters }

pub type Request = login(role: Role, token: Text) | level(Report) | landings | gauges

pub fn parse_request(line: [u8]) -> Request {
  text = line.utf8() else fail Refusal.unknown
  match text.words().list() {
    ["BOAT", token] => :login(:boat, token)
    ["GAUGE", token] => :login(:gauge, token)
    ["LEVEL", taken, height] =>
      :level(Report { taken: parse_time(taken), height: parse_height(height) })
    ["LANDINGS"] => :landings
    ["GAUGES"] => :gauges
    else => fail Refusal.unknown
  }
}

fn parse_time(word: Str) -> Moment { time.parse(word) else fail Refusal.bad }

fn parse_meters(word: Str) -> Meters { Meters.read(word) else fail Refusal.bad }

fn parse_height(word: Str) -> Height { Height.of(parse_meters(word)) else fail Refusal.bad }
