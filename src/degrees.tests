const frame = Frame { west: 78, south: 41, cell_size: 0.01 }

test "a point on a line is in the cell to its north-east" {
  expect frame.cell_at(Point { latitude: 41.01, longitude: 78.02 }) == Cell { x: 2, y: 1 }
  expect frame.cell_at(Point { latitude: 41.009999, longitude: 78.019999 }) == Cell { x: 1, y: 0 }
  expect frame.cell_at(Point { latitude: 41, longitude: 77.999999 }) is none
}

test "bounds shrink to whole cells" {
  area = frame.cells_inside(Bounds { west: 78.005, south: 40, east: 78.039, north: 41.02 })
  expect frame.bounds_of(area) == Bounds { west: 78.01, south: 41, east: 78.03, north: 41.02 }
}

test "bounds touch each cell that they cut, and none that's only beside them" {
  cut = Bounds { west: 78.019999, south: 41.01, east: 78.04, north: 41.020001 }
  expect frame.cells_touching(cut) == Area { west: 1, south: 1, east: 4, north: 3 }
  speck = Bounds { west: 78.001, south: 41.001, east: 78.001001, north: 41.001001 }
  expect frame.cells_touching(speck) == Area { west: 0, south: 0, east: 1, north: 1 }
  expect frame.cells_touching(Bounds { west: 77.995, south: 41, east: 78, north: 42 }).is_empty()
}
