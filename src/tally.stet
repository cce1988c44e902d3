// Counting cells one at a time, which is what the claims mean by a number of cells. None of this
// runs.
import ./geometry { Area, Cell, Position }

spec fn in_row(east: Position, y: Position, is_wanted: fn(Cell) -> Bool) -> Int {
  claim result >= 0

  if east == 0 { return 0 }
  in_row(east - 1, y, is_wanted) + Int(is_wanted(Cell { x: east - 1, y }))
}

// How many of the cells from (0, 0) up to (east, north) are wanted.
pub spec fn cells(east: Position, north: Position, is_wanted: fn(Cell) -> Bool) -> Int {
  claim result >= 0

  if north == 0 { return 0 }
  cells(east, north - 1, is_wanted) + in_row(east, north - 1, is_wanted)
}

// If a set of cells is split in two, the parts' counts add up.
pub proof fn parts_add_up(
  east: Position,
  north: Position,
  whole: fn(Cell) -> Bool,
  first: fn(Cell) -> Bool,
  second: fn(Cell) -> Bool,
) {
  require every cell: Cell {
    if cell.x < east and cell.y < north { Int(whole(cell)) == Int(first(cell)) + Int(second(cell)) }
  }

  claim cells(east, north, whole) == cells(east, north, first) + cells(east, north, second)

  if north == 0 { return }
  parts_add_up(east, north - 1, whole, first, second)
  y = north - 1
  prove every x in 0..=east {
    in_row(x, y, whole) == in_row(x, y, first) + in_row(x, y, second)
  }
}

// `inside` is the part of `all` that's in the area.
pub proof fn area_from_corners(
  width: Position,
  height: Position,
  area: Area,
  all: fn(Cell) -> Bool,
  inside: fn(Cell) -> Bool,
) {
  require not area.is_empty()
  require every cell: Cell { inside(cell) == (all(cell) and area.has(cell)) }
  claim cells(width, height, inside)
    == cells(min(width, area.east), min(height, area.north), all)
      - cells(min(width, area.west), min(height, area.north), all)
      - cells(min(width, area.east), min(height, area.south), all)
      + cells(min(width, area.west), min(height, area.south), all)

  if height == 0 { return }
  area_from_corners(width, height - 1, area, all, inside)
  row_from_ends(width, height - 1, area, all, inside)
}

proof fn row_from_ends(
  width: Position,
  y: Position,
  area: Area,
  all: fn(Cell) -> Bool,
  inside: fn(Cell) -> Bool,
) {
  require not area.is_empty()
  require every cell: Cell { inside(cell) == (all(cell) and area.has(cell)) }
  claim in_row(width, y, inside)
    == if area.south <= y < area.north {
      in_row(min(width, area.east), y, all) - in_row(min(width, area.west), y, all)
    } else {
      0
    }

  if width > 0 { row_from_ends(width - 1, y, area, all, inside) }
}

pub proof fn one_counted(east: Position, north: Position, cell: Cell, is_wanted: fn(Cell) -> Bool) {
  require cell.x < east, cell.y < north, is_wanted(cell)
  claim cells(east, north, is_wanted) > 0

  if cell.y < north - 1 { one_counted(east, north - 1, cell, is_wanted) }
}
