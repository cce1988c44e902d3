test "a box is four plain numbers, from west to north" {
  expect SearchBox.read("77.5,40.5,78.04,41.055555")?.bounds
    == Bounds { west: 77.5, south: 40.5, east: 78.04, north: 41.055555 }
  expect SearchBox.read("-180,-90,180,90.000000")?.bounds
    == Bounds { west: -180, south: -90, east: 180, north: 90 }
  expect SearchBox.read("-0.000001,0,0,0.000001") is not none
}

test "a box needs four edges that are on the globe, and room between them" {
  wrong = each(
    "",
    ",,,",
    "78,41,79",
    "78,41,79,42,",
    "78,41,79,42,43",
    "78;41;79;42",
    "78,41,78,42",
    "78,41,79,41",
    "79,41,78,42",
    "78,42,79,41",
    "-180.000001,41,79,42",
    "78,-90.000001,79,42",
    "78,41,180.000001,42",
    "78,41,79,90.000001",
  )

  expect SearchBox.read(wrong) is none
}

test "any other way to write a number is refused, at each edge" {
  var edges: List<Str> = ["-9", "-9", "9", "9"]
  edges[each(0..4)] = each(
    "",
    "a",
    "-",
    "--1",
    "+1",
    " 1",
    "1 ",
    "1.",
    ".5",
    "1.2.3",
    "1e0",
    "0.1e1",
    "NaN",
    "inf",
    "1.0000001",
    "1.0000000",
    "99999999999999999999",
  )

  expect SearchBox.read(edges.join(",")) is none
}

test "a box reads back from its text" (box: SearchBox) { expect SearchBox.read("{box}") == box }
