type Small = Int where 0 <= it <= 7
data Edges { west: Small, south: Small, east: Small, north: Small }

fn Edges.area(self) -> Area {
  Area { west: @west, south: @south, east: @east, north: @north }
}

test "counts agree with going through the cells" (
  marks: [[Bool; 6]; 5],
  edges: Edges,
  hole: Edges,
) {
  habitat = Habitat(6, 5, marks.map(row => row.map(mark => mark)))
  var in_area = 0, beside_hole = 0
  for y in 0..5 {
    for x in 0..6 {
      cell = Cell { x, y }
      expect habitat.has(cell) == marks[y][x]
      if marks[y][x] and edges.area().has(cell) {
        in_area += 1
        if not hole.area().has(cell) { beside_hole += 1 }
      }
    }
  }

  expect habitat.count(edges.area()) == in_area
  expect habitat.count_within(Zone(habitat.extent()).without(hole.area()), edges.area())
    == beside_hole
}

test "a cell off the map isn't habitat" {
  expect not Habitat(1, 1, [[true]]).has(each(Cell { x: 1, y: 0 }, Cell { x: 0, y: 1 }))
}

test "ragged zones are compared by their habitat, however they were cut" {
  habitat = Habitat(40, 40, List.filled(40, List.filled_by(40, x => x < 38)))
  var columns_first = Zone(habitat.extent()), rows_first = Zone(habitat.extent())
  for n in 1..40 by 2 {
    column = Area { west: n, south: 0, east: n + 1, north: 40 }
    row = Area { west: 0, south: n, east: 40, north: n + 1 }
    columns_first = columns_first.without(column).without(row)
    rows_first = rows_first.without(row).without(column)
  }

  expect rows_first != columns_first and rows_first.pieces.size > few_pieces
  (x, y) = (each(0, 38), each(0, 16, 38))
  holed = rows_first.without(Area { west: x, south: y, east: x + 1, north: y + 1 })
  expect habitat.is_same_in(columns_first, holed) == (x == 38)
}
