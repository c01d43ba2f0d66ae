// 2027-03-01T09:00:00Z
const nine_o_clock = Moment.from_seconds(1_803_891_600)

test "a sounding's line is read as it was written" (position: Position, depth: Depth, age: u32) {
  taken = nine_o_clock - 1s * Int(age)
  line = "{time.format(taken)} {position.latitude} {position.longitude} {depth}"
  expect parse_sounding(line) == Sounding { taken, cell: position.cell(), depth }
}

test "a level's line is read as it was written" (height: Height, age: u32) {
  taken = nine_o_clock - 1s * Int(age)
  expect parse_request("LEVEL {time.format(taken)} {height}") == :level(Report { taken, height })
}

test "a depth that's finer than a centimeter is refused, and not rounded up" {
  expect parse_sounding("2027-03-01T09:00:00Z -3 -60 4.999") fails :bad
}
