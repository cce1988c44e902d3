type Small = Int where 0 <= it <= 7
data Edges { west: Small, south: Small, east: Small, north: Small }

fn Edges.area(self) -> Area {
  Area { west: @west, south: @south, east: @east, north: @north }
}

test "counts agree with going through the cells" (
  marks: [[Bool; 6]; 5],
  edges: Edges,
  hole: Edges,
) {
  habitat = Habitat(6, 5, marks.map(row => row.map(mark => mark)))
  var in_area = 0, beside_hole = 0
  for y in 0..5 {
    for x in 0..6 {
      cell = Cell { x, y }
      expect habitat.has(cell) == marks[y][x]
      if marks[y][x] and edges.area().has(cell) {
        in_area += 1
        if not hole.area().has(cell) { beside_hole += 1 }
      }
    }
  }

  expect habitat.count(edges.area()) == in_area
  expect habitat.count_within(Zone(habitat.extent()).without(hole.area()), edges.area())
    == beside_hole
}

test "a cell off the map isn't habitat" {
  expect not Habitat(1, 1, [[true]]).has(each(Cell { x: 1, y: 0 }, Cell { x: 0, y: 1 }))
}
