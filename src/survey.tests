import ./scenes

test "the first row of the file is the north of the map" {
  terrain = Terrain(json.decode<Survey>(scenes.survey_file))
  cell = terrain.cell_at(Point { latitude: 41.075, longitude: 78.125 })
  expect cell == Cell { x: 12, y: 7 }
  expect terrain.habitat.has(Cell { x: 12, y: 7 }) and not terrain.habitat.has(Cell { x: 12, y: 0 })
  expect terrain.cell_at(Point { latitude: 41.08, longitude: 78.125 }) is none
}

test "a ragged map, an unknown mark or a minimum of none is refused" {
  (good, bad) = each(("#...\"", "#..\""), ("#...\"", "#..?\""), (": 5,", ": 0,"))
  expect json.decode<Survey>(scenes.survey_file.replace(good, bad)) fails json.Error { .. }
}
