// Small maps and areas for tests.
import random
import ./boxes { SearchBox }
import ./degrees { Bounds, Degrees, Point }
import ./geometry { Area, Cell, Position }
import ./habitat { Habitat }
import ./survey { Recent, Row, Survey }

// A map as it would be drawn, with north at the top and # for habitat.
pub fn drawn(rows: [Str]) -> Habitat {
  Habitat(rows[0].size, rows.size, rows.reversed().map(row => row.bytes.map(mark => mark == '#')))
}

pub fn area(west: Position, south: Position, east: Position, north: Position) -> Area {
  Area { west, south, east, north }
}

pub const side = 12

// A square map, which may be anything from nearly bare to all habitat.
pub fn random_habitat(edit rng: random.Rng) -> Habitat {
  density = 1 + rng.below(10)
  Habitat(side, side, List.filled_by(side, _ => List.filled_by(side, _ => rng.below(10) < density)))
}

// An area of such a map, which is more often large than small.
pub fn random_area(edit rng: random.Rng) -> Area {
  (west, south) = (rng.below(1 + rng.below(side)), rng.below(1 + rng.below(side)))
  east = side - rng.below(1 + rng.below(side - west))
  area(west, south, east, side - rng.below(1 + rng.below(side - south)))
}

pub fn habitat_cells(habitat: Habitat) -> List<Cell> {
  var cells = List<Cell>()
  for y in 0..habitat.height {
    for x in 0..habitat.width { cells.push(Cell { x, y }) }
  }

  cells.filter(cell => habitat.has(cell))
}

// A survey of such a map, with its corner at 78 east and 41 north and cells of 0.01 degrees.
pub fn random_survey(edit rng: random.Rng) -> Survey {
  habitat = random_habitat(edit rng)
  rows: List<Row> = List.filled_by(side, from_north => {
    marks = List.filled_by(side, x => if habitat.has(Cell { x, y: side - 1 - from_north }) {
      "#"
    } else {
      "."
    })

    marks.join("")
  })

  minimum_cells = 1 + rng.below(8)
  recent = Recent { days: 30, minimum_cells: minimum_cells + rng.below(8) }
  Survey { west: 78, south: 41, cell_degrees: 0.01, minimum_cells, recent, rows }
}

pub fn middle_of(cell: Cell) -> Point {
  Point {
    latitude: Degrees.units(41_005_000 + cell.y * 10_000),
    longitude: Degrees.units(78_005_000 + cell.x * 10_000),
  }
}

// A box on or near such a map. Each edge is on a cell's edge or its middle, or just beside that.
pub fn random_box(edit rng: random.Rng) -> SearchBox {
  (west, east) = random_span(edit rng, 78_000_000)
  (south, north) = random_span(edit rng, 41_000_000)
  SearchBox { bounds: Bounds { west, south, east, north } }
}

fn random_span(edit rng: random.Rng, origin: Int) -> (Degrees, Degrees) {
  ends = List.filled_by(2, _ => origin + (rng.below(2 * side + 5) - 2) * 5_000 + rng.below(3) - 1)
  (
    Degrees.units(min(ends[0], ends[1])),
    Degrees.units(max(ends[0], ends[1]) + Int(ends[0] == ends[1])),
  )
}
