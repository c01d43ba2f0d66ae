// Small charts, for the tests of routes and legs.
import ./chart { Chart, Water }
import ./grid { Cell }
import ./units { Meters }

// Rows and columns are counted from the start of a way. A step in a row is 55.5 m, and one to the
// next row 62 m.
pub fn cell_at(row: Int, column: Int) -> Cell { Cell { row, column: column + 1 } }

// `age` is how much earlier than usual a boat was last there.
pub fn water(depth: Meters, age: Duration = 0s) -> Water {
  Water { depth, sounded: Moment.epoch(), visited: Moment.epoch() + 400h - age }
}

// Each of these cells is 5 m deep.
pub fn chart_of(cells: [Cell]) -> Chart { Map.of(cells, cell => (cell, water(5))) }

// A line from its first cell to its last runs along the edge of `beside`.
pub const bend: List<Cell> = [cell_at(0, 0), cell_at(1, 1), cell_at(2, 0)]
pub const beside = cell_at(1, -1)
