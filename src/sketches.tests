// Small maps and areas for tests.
import random
import ./geometry { Area, Cell, Position }
import ./habitat { Habitat }

// A map as it would be drawn, with north at the top and # for habitat.
pub fn drawn(rows: [Str]) -> Habitat {
  Habitat(rows[0].size, rows.size, rows.reversed().map(row => row.bytes.map(mark => mark == '#')))
}

pub fn area(west: Position, south: Position, east: Position, north: Position) -> Area {
  Area { west, south, east, north }
}

pub const side = 12

// A square map, which may be anything from nearly bare to all habitat.
pub fn random_habitat(edit rng: random.Rng) -> Habitat {
  density = 1 + rng.below(10)
  Habitat(side, side, List.filled_by(side, _ => List.filled_by(side, _ => rng.below(10) < density)))
}

// An area of such a map, which is more often large than small.
pub fn random_area(edit rng: random.Rng) -> Area {
  (west, south) = (rng.below(1 + rng.below(side)), rng.below(1 + rng.below(side)))
  east = side - rng.below(1 + rng.below(side - west))
  area(west, south, east, side - rng.below(1 + rng.below(side - south)))
}

pub fn habitat_cells(habitat: Habitat) -> List<Cell> {
  var cells = List<Cell>()
  for y in 0..habitat.height {
    for x in 0..habitat.width { cells.push(Cell { x, y }) }
  }

  cells.filter(cell => habitat.has(cell))
}
