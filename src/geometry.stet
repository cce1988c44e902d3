// Cells of the habitat map, and sets of them. Positions count cells from the map's south-west
// corner.

// The most cells along one side of a map. Kyrgyzstan is about 1,100 cells wide at 0.01 degrees.
pub const max_side = 2_000

pub type Position = Int where 0 <= it <= max_side

pub data Cell { x: Position, y: Position }

// A rectangle, which takes in its west and south edges but not its east and north ones. It's empty
// if two opposite edges meet or cross.
pub data Area { west: Position, south: Position, east: Position, north: Position }

pub fn Area.has(self, cell: Cell) -> Bool { @west <= cell.x < @east and @south <= cell.y < @north }

pub fn Area.is_empty(self) -> Bool { @west >= @east or @south >= @north }

pub fn Area.is_within(self, outer: Area) -> Bool {
  outer.west <= @west and outer.south <= @south and @east <= outer.east and @north <= outer.north
}

pub fn Area.overlap(self, other: Area) -> Area {
  claim every cell: Cell { result.has(cell) == (@has(cell) and other.has(cell)) }

  Area {
    west: max(@west, other.west),
    south: max(@south, other.south),
    east: min(@east, other.east),
    north: min(@north, other.north),
  }
}

// Whether they have a cell in common.
pub fn Area.meets(self, other: Area) -> Bool { not @overlap(other).is_empty() }

// Returns what lies south, north, west and east of the hole.
fn Area.around(self, hole: Area) -> List<Area> {
  require not @overlap(hole).is_empty()
  claim every cell: Cell {
    layers(result, cell) == Int(@has(cell) and not hole.has(cell))
  }

  gap = @overlap(hole)
  sides = [
    Area { ..self, north: gap.south },
    Area { ..self, south: gap.north },
    Area { ..gap, west: @west, east: gap.west },
    Area { ..gap, west: gap.east, east: @east },
  ]

  sides.filter(side => not side.is_empty())
}

// How many of the areas have this cell.
pub spec fn layers(areas: [Area], cell: Cell) -> Int { areas.count(area => area.has(cell)) }

// A set of cells of any shape.
pub type Zone { pub readonly pieces: List<Area> }
  // The pieces don't overlap, so their counts of cells add up.
  claim every cell: Cell { layers(@pieces, cell) <= 1 }

pub fn Zone.new(area: Area) -> Zone {
  claim every cell: Cell { result.has(cell) == area.has(cell) }

  Zone { pieces: [area] }
}

pub spec fn Zone.has(self, cell: Cell) -> Bool { layers(@pieces, cell) > 0 }

pub fn Zone.within(self, area: Area) -> Zone {
  claim every cell: Cell { result.has(cell) == (@has(cell) and area.has(cell)) }

  var pieces = List<Area>()
  for done, piece in @pieces {
    invariant every cell: Cell {
      layers(pieces, cell) == if area.has(cell) { layers(@pieces[..done], cell) } else { 0 }
    }

    common = piece.overlap(area)
    if not common.is_empty() { pieces.push(common) }
  }

  Zone { pieces }
}

pub fn Zone.without(self, area: Area) -> Zone {
  claim every cell: Cell { result.has(cell) == (@has(cell) and not area.has(cell)) }

  var pieces = List<Area>()
  for done, piece in @pieces {
    invariant every cell: Cell {
      layers(pieces, cell) == if area.has(cell) { 0 } else { layers(@pieces[..done], cell) }
    }

    if piece.overlap(area).is_empty() {
      pieces.push(piece)
    } else {
      pieces.append(piece.around(area))
    }
  }

  Zone { pieces }
}
