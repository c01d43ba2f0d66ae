// Sails a fleet with faulty sounders along one row of cells, and works out from README.md and
// NOTES.md, with none of the server's code, what a captain should be told.
import random

pub const cell_count = 16
pub const boat_count = 7

// Lengths are in centimeters.
pub data Sample { boat: Int, cell: Int, days_ago: Int, depth: Int }

// The river has risen 10 cm a day in the first half of the row, and fallen 20 cm a day in the rest.
pub fn daily_rise(cell: Int) -> Int {
  if cell < cell_count / 2 { 10 } else { -20 }
}

// Each sounder has its own error, and some have another on one pass. The errors are often just a
// meter apart, or a centimeter more.
pub fn sail(seed: u64) -> List<Sample> {
  var rng = random.new(seed), samples = List<Sample>()
  channel = List.filled_by(cell_count, _ => 250 + rng.below(600))
  for boat in 0..1 + rng.below(boat_count) {
    error = [0, 0, 0, -100, -250, -250, 100, 250][rng.below(8)]
    for _ in 0..1 + rng.below(2) {
      days_ago = rng.below(16)
      fault = [0, 0, 0, 0, 0, 0, 100, 250][rng.below(8)]
      for cell in rng.below(8) / 2..cell_count - rng.below(8) / 2 {
        noise = [0, 0, 0, 0, 1, -1, 150, -150][rng.below(8)]
        depth = channel[cell] + error + fault + noise - daily_rise(cell) * days_ago
        samples.push(Sample { boat, cell, days_ago, depth: max(depth, 0) })
      }
    }
  }

  rng.shuffle(edit samples)
  samples
}

// The river moved a little in the ten minutes of each earlier day's sounding, which rounds to a
// centimeter of doubt. This is the end with less water, and also the middle, rounded down.
pub fn Sample.depth_today(self) -> Int {
  @depth + daily_rise(@cell) * @days_ago - Int(daily_rise(@cell) > 0 and @days_ago > 0)
}

fn Sample.most_today(self) -> Int { @depth_today() + Int(@days_ago > 0) }

pub fn fresh_in(samples: [Sample], cell: Int) -> List<Sample> {
  samples.filter(sample => sample.cell == cell and sample.days_ago < 14)
}

pub data Record { crossed: Bool = false, agreeing: Int = 0, deep: Int = 0, shallow: Int = 0 }

pub fn Record.standing(self) -> Text {
  total = @agreeing + @deep + @shallow
  if total < 10 { return "unchecked" }
  if @agreeing > @deep + @shallow { return "confirmed" }
  if @shallow >= 3 * (@agreeing + @deep) { "reads_shallow" } else { "doubted" }
}

fn judge(samples: [Sample]) -> List<Record> {
  var records = List.filled(boat_count, Record {})
  for cell in 0..cell_count {
    here = fresh_in(samples, cell)
    votes = List.filled_by(boat_count, boat => {
      here.filter(sample => sample.boat == boat).map(sample => sample.depth_today()).min()
    })

    latest = List.filled_by(boat_count, boat => {
      passes = here.filter(sample => sample.boat == boat)
      passes.min_by(sample => (sample.days_ago, sample.depth))?.depth_today()
    })

    for boat, edit record in records {
      own = votes[boat] else continue
      var others = List<Int>()
      for other, vote in votes {
        if other != boat and vote is some(depth) { others.push(depth) }
      }

      if others.is_empty() { continue }
      record.crossed = true
      most = others.size / 2 + 1
      own_at_most = here.filter(it => it.boat == boat).map(it => it.most_today()).min()
        else panic("it has a vote")
      own_latest = latest[boat] else panic("it has a vote")
      is_deep_now = latest.count(it => it is some(depth) and own_latest - depth > 100) >= most
      if is_deep_now or others.count(depth => own - depth > 100) >= most {
        record.deep += 1
      } else if others.count(depth => depth - own > 100) < most {
        record.agreeing += 1
      } else if others.count(depth => depth - own_at_most > 100) >= (others.size + 1) / 2 + 1 {
        record.shallow += 1
      }
    }
  }

  records
}

// Returns a record for each boat.
pub fn records_of(samples: [Sample]) -> List<Record> {
  first = judge(samples)
  second = judge(samples.filter(sample => first[sample.boat].standing() != "reads_shallow"))
  List.filled_by(boat_count, boat => {
    if first[boat].standing() == "reads_shallow" { first[boat] } else { second[boat] }
  })
}

pub data Spot { depth: Int, sounded_days_ago: List<Int>, visited_days_ago: Int }

// Returns none for a cell that's unmeasured. If soundings tie, any of them may give its age.
pub fn spot_at(samples: [Sample], records: [Record], cell: Int) -> Spot? {
  here = fresh_in(samples, cell)
  trusted = here.filter(sample => records[sample.boat].standing() is "unchecked" | "confirmed")
  visited_days_ago = try trusted.map(sample => sample.days_ago).min()
  kept = here.filter(sample => {
    is_rechecked = here.any(other => {
      other.days_ago < sample.days_ago and records[other.boat].standing() == "confirmed"
    })

    not (records[sample.boat].standing() == "reads_shallow" and is_rechecked)
  })

  depth = try kept.map(sample => sample.depth_today()).min()
  shallowest = kept.filter(sample => sample.depth_today() == depth)
  Spot { depth, sounded_days_ago: shallowest.map(sample => sample.days_ago), visited_days_ago }
}
