import random
import ./sketches { area, drawn }

fn block_at(habitat: Habitat, grid: GridSize, minimum: Minimum, x: Position, y: Position) -> Area {
  cutter = Cutter { habitat, zone: Zone(habitat.extent()), grid, minimum }
  cutter.block(habitat.extent(), Cell { x, y })
}

test "squares that all have enough habitat are the blocks" {
  habitat = drawn(["##..##", "##...#"])
  expect block_at(habitat, 2, 3, 0, 0) == area(0, 0, 2, 2)
  expect block_at(habitat, 2, 3, 5, 0) == area(4, 0, 6, 2)
}

test "a sparse square shares a block with its neighbor, whichever has the sighting" {
  habitat = drawn(["#.####", "..####"])
  expect block_at(habitat, 2, 3, each(0, 2), 1) == area(0, 0, 4, 2)
  expect block_at(habitat, 2, 3, 4, 1) == area(4, 0, 6, 2)
}

test "a block is never left whole if a line of the grid could safely cut it" (seed: u64) {
  var rng = random.new(seed)
  habitat = sketches.random_habitat(edit rng)
  (grid, minimum) = (1 + rng.below(4), 1 + rng.below(6))
  cells = sketches.habitat_cells(habitat)
  if cells.size < minimum { return }
  cell = cells[rng.below(cells.size)]
  block = block_at(habitat, grid, minimum, cell.x, cell.y)
  inside = cells.filter(other => block.has(other))
  expect inside.size >= minimum
  for line in 0..sketches.side by grid {
    (west, south) = (inside.count(other => other.x < line), inside.count(other => other.y < line))
    if block.west < line < block.east {
      expect 0 < west < minimum or 0 < inside.size - west < minimum
    }

    if block.south < line < block.north {
      expect 0 < south < minimum or 0 < inside.size - south < minimum
    }
  }
}
