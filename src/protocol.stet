// Parses the lines that clients send. README.md lists the commands.
import time
import ./access { Role }
import ./refusal { Refusal }
import ./units { Height, Meters }

pub type Request = login(role: Role, token: Text) | level(taken: Moment, height: Height) | landings

pub fn parse_request(line: [u8]) -> Request {
  text = line.utf8() else fail Refusal.unknown
  match text.words().list() {
    ["BOAT", token] => :login(:boat, token)
    ["GAUGE", token] => :login(:gauge, token)
    ["LEVEL", taken, height] => :level(parse_time(taken), parse_height(height))
    ["LANDINGS"] => :landings
    else => fail Refusal.unknown
  }
}

fn parse_time(word: Str) -> Moment { time.parse(word) else fail Refusal.bad }

fn parse_meters(word: Str) -> Meters { Meters.read(word) else fail Refusal.bad }

fn parse_height(word: Str) -> Height { Height.of(parse_meters(word)) else fail Refusal.bad }
