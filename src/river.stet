// The places that the operator names in the river file.
import json { Json }
import ./grid { Cell, Position }
import ./refusal { Refusal }
import ./units { Name }

// A gauge says nothing about water that's farther away than this. It's 2.25 degrees, or 250 km.
const gauge_reach_in_half_cells = 9_000

pub data RiverFile is Json { gauges: Map<Name, Position>, landings: Map<Name, Position> }

pub data Place { name: Name, cell: Cell }
pub data River { gauges: List<Place>, landings: List<Place> }

// An end of a passage, as a captain names it.
pub type End = landing(Text) | position(Cell)

pub fn River.new(file: RiverFile) -> River {
  River { gauges: places(file.gauges), landings: places(file.landings) }
}

fn places(positions: Map<Name, Position>) -> List<Place> {
  positions.map((name, position) => Place { name, cell: position.cell() })
}

pub fn River.has_gauge(self, name: Str) -> Bool { @gauges.any(gauge => gauge.name == name) }

pub fn River.landing(self, name: Str) -> Cell {
  @landings.first_where(landing => landing.name == name)?.cell else fail Refusal.no_landing
}

pub fn River.cell_of(self, end: End) -> Cell {
  match end {
    :landing(name) => @landing(name)
    :position(cell) => cell
  }
}

// Returns the position in `gauges` of the one that speaks for a cell, if any is close enough.
pub fn River.gauge_for(self, cell: Cell) -> Size? {
  // It's the nearest gauge, and there's one whenever any is within 2.25 degrees.
  claim if result is some(chosen) {
    chosen < @gauges.size and every gauge in @gauges {
      squared_gap(@gauges[chosen].cell, cell) <= squared_gap(gauge.cell, cell)
    }
  }

  claim (result is not none)
    == any gauge in @gauges { squared_gap(gauge.cell, cell) <= 225_000 * 225_000 }

  nearest = try @gauges.find_min_by(gauge => gauge.cell.squared_distance(cell))
  reach = gauge_reach_in_half_cells
  if @gauges[nearest].cell.squared_distance(cell) <= reach * reach { nearest } else { none }
}

// Between two cells' centers, in the units that they're printed in, of 0.00001 degrees.
pub spec fn squared_gap(a: Cell, b: Cell) -> Int {
  north = 50 * (a.row - b.row)
  east = 25 * (a.column - b.column)
  north * north + east * east
}

test "a cell belongs to the nearest gauge within 250 km, and to the first of two that are as near" {
  river = River {
    gauges: [
      Place { name: "west", cell: Cell { row: 0, column: 1 } },
      Place { name: "east", cell: Cell { row: 0, column: 101 } },
    ],
    landings: [],
  }

  expect river.gauge_for(Cell { row: 0, column: 51 }) == 0
  expect river.gauge_for(Cell { row: 0, column: 53 }) == 1
  expect river.gauge_for(Cell { row: -4_500, column: 1 }) == 0
  expect river.gauge_for(Cell { row: -4_502, column: 1 }) is none
}
