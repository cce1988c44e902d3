const frame = Frame { west: 78, south: 41, cell_size: 0.01 }

test "a point on a line is in the cell to its north-east" {
  expect frame.cell_at(Point { latitude: 41.01, longitude: 78.02 }) == Cell { x: 2, y: 1 }
  expect frame.cell_at(Point { latitude: 41.009999, longitude: 78.019999 }) == Cell { x: 1, y: 0 }
  expect frame.cell_at(Point { latitude: 41, longitude: 77.999999 }) is none
}

test "bounds shrink to whole cells" {
  area = frame.cells_inside(Bounds { west: 78.005, south: 40, east: 78.039, north: 41.02 })
  expect frame.bounds_of(area) == Bounds { west: 78.01, south: 41, east: 78.03, north: 41.02 }
}
