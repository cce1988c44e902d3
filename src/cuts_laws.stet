// Why the few lines that `Cutter.cut` tries include a safe one, if any line is safe.
part of cuts

// How many of the area's possible cells come before the line.
spec fn Cutter.cells_before(self, area: Area, axis: Axis, line: Int) -> Int {
  @habitat.cells_where(cell => @zone.has(cell) and area.has(cell) and along(cell, axis) < line)
}

spec fn along(cell: Cell, axis: Axis) -> Int {
  match axis {
    :west_east => cell.x
    :south_north => cell.y
  }
}

// That column or row of the grid has the area's nth possible cell.
spec fn Cutter.has_nth(self, area: Area, axis: Axis, square: Int, nth: Int) -> Bool {
  @cells_before(area, axis, square * @grid) < nth <= @cells_before(area, axis, (square + 1) * @grid)
}

// The line where that column or row starts misses the area, or leaves too few cells on one side.
spec fn Cutter.is_refused(self, area: Area, axis: Axis, square: Int) -> Bool {
  (start, end) = span(area, axis)
  before = @cells_before(area, axis, square * @grid)
  not (start < square * @grid < end)
    or 0 < before < @minimum
    or 0 < @cells_in(area) - before < @minimum
}

// Each line across the area has possible cells on both sides.
spec fn Cutter.has_no_margin(self, area: Area, axis: Axis) -> Bool {
  (start, end) = span(area, axis)
  every line: Position {
    if start < line < end and line % @grid == 0 {
      0 < @cells_before(area, axis, line) < @cells_in(area)
    }
  }
}

// No line has the minimum on both sides.
spec fn Cutter.has_no_inner_cut(self, area: Area, axis: Axis) -> Bool {
  every line: Position {
    if line % @grid == 0 {
      not (@minimum <= @cells_before(area, axis, line) <= @cells_in(area) - @minimum)
    }
  }
}

proof fn margins_are_found(cutter: Cutter, area: Area, axis: Axis, first: Int, last: Int) {
  require cutter.cells_in(area) >= cutter.minimum
  require cutter.has_nth(area, axis, first, 1), cutter.is_refused(area, axis, first)
  require cutter.has_nth(area, axis, last, cutter.cells_in(area)),
    cutter.is_refused(area, axis, last + 1)
  claim cutter.has_no_margin(area, axis)

  (start, end) = span(area, axis)
  counts_at_ends(cutter, area, axis)
  counts_grow(cutter, area, axis, end, first * cutter.grid)
  counts_grow(cutter, area, axis, (last + 1) * cutter.grid, start)
  prove every line: Position {
    if start < line < end and line % cutter.grid == 0 {
      0 < cutter.cells_before(area, axis, line) < cutter.cells_in(area)
    }
  } by {
    counts_grow(cutter, area, axis, (first + 1) * cutter.grid, line)
    counts_grow(cutter, area, axis, line, last * cutter.grid)
  }
}

proof fn middle_is_best(cutter: Cutter, area: Area, axis: Axis, middle: Int) {
  require cutter.has_nth(area, axis, middle, cutter.cells_in(area).ceil_div(2))
  require cutter.is_refused(area, axis, middle), cutter.is_refused(area, axis, middle + 1)
  claim cutter.has_no_inner_cut(area, axis)

  (start, end) = span(area, axis)
  (low, high) = (middle * cutter.grid, (middle + 1) * cutter.grid)
  counts_at_ends(cutter, area, axis)
  counts_grow(cutter, area, axis, low, start)

  // Either line may also lie past the area's end.
  counts_grow(cutter, area, axis, end, low)
  counts_grow(cutter, area, axis, high, start)
  counts_grow(cutter, area, axis, end, high)
  prove every line: Position {
    if line % cutter.grid == 0 {
      not (cutter.minimum
        <= cutter.cells_before(area, axis, line)
        <= cutter.cells_in(area) - cutter.minimum)
    }
  } by {
    counts_grow(cutter, area, axis, line, low)
    counts_grow(cutter, area, axis, high, line)
  }
}

proof fn no_cut_is_left(cutter: Cutter, area: Area) {
  require every axis: Axis {
    cutter.has_no_margin(area, axis) and cutter.has_no_inner_cut(area, axis)
  }

  claim cutter.is_finest(area)

  prove every axis: Axis {
    every line: Position { not cutter.can_cut(area, axis, line) }
  } by {
    halves_add_up(cutter, area, axis, line)
  }
}

proof fn counts_grow(cutter: Cutter, area: Area, axis: Axis, low: Int, high: Int) {
  claim if low <= high {
    cutter.cells_before(area, axis, low) <= cutter.cells_before(area, axis, high)
  }
}

proof fn counts_at_ends(cutter: Cutter, area: Area, axis: Axis) {
  claim cutter.cells_before(area, axis, span(area, axis).0) == 0
  claim cutter.cells_before(area, axis, span(area, axis).1) == cutter.cells_in(area)

  none_counted(
    cutter.habitat,
    cell => cutter.zone.has(cell) and area.has(cell) and along(cell, axis) < span(area, axis).0,
  )
}

proof fn piece_has_them_all(cutter: Cutter, area: Area, axis: Axis, piece: Area) {
  require cutter.zone.pieces == [piece]
  claim cutter.cells_before(area, axis, span(piece, axis).0) == 0
  claim cutter.cells_before(area, axis, span(piece, axis).1) == cutter.cells_in(area)
  claim if cutter.cells_in(area) > 0 { span(piece, axis).0 < span(piece, axis).1 }
}

proof fn halves_add_up(cutter: Cutter, area: Area, axis: Axis, line: Position) {
  claim if span(area, axis).0 <= line <= span(area, axis).1 {
    cutter.cells_in(split(area, axis, line).low) == cutter.cells_before(area, axis, line)
      and cutter.cells_in(split(area, axis, line).high)
        == cutter.cells_in(area) - cutter.cells_before(area, axis, line)
  }

  (start, end) = span(area, axis)
  if not (start <= line <= end) { return }
  Halves { low, high } = split(area, axis, line)
  parts_add_up(
    cutter.habitat,
    cell => cutter.zone.has(cell) and area.has(cell),
    cell => cutter.zone.has(cell) and low.has(cell),
    cell => cutter.zone.has(cell) and high.has(cell),
  )
}

// Dropping the parts of the zone that are outside the area changes no count inside it.
proof fn counts_agree(cutter: Cutter, nearby: Cutter, area: Area) {
  require identical(nearby.habitat, cutter.habitat)
  require every cell: Cell {
    nearby.zone.has(cell) == (cutter.zone.has(cell) and area.has(cell))
  }

  claim every part: Area {
    if part.is_within(area) { nearby.cells_in(part) == cutter.cells_in(part) }
  }

  claim every axis: Axis {
    every line: Int {
      nearby.cells_before(area, axis, line) == cutter.cells_before(area, axis, line)
    }
  }
}

// A finest block that's more than one square has a square with some possible cells, but too few.
pub proof fn has_sparse_square(cutter: Cutter, region: Area, block: Area, cell: Cell) {
  require block.has(cell), follows_grid(block, region, cutter.grid), cutter.is_finest(block)
  require block != square_around(cell, cutter.grid).overlap(region)
  claim any other: Cell {
    cutter.habitat.has(other)
      and cutter.zone.has(other)
      and block.has(other)
      and cutter.cells_in(square_around(other, cutter.grid).overlap(region)) < cutter.minimum
  }

  square = square_around(cell, cutter.grid)
  (axis, line) = if block.west < square.west {
    (Axis.west_east, square.west)
  } else if square.east < block.east {
    (Axis.west_east, square.east)
  } else if block.south < square.south {
    (Axis.south_north, square.south)
  } else {
    (Axis.south_north, square.north)
  }

  prove span(block, axis).0 < line < span(block, axis).1
  prove line % cutter.grid == 0
  prove not cutter.can_cut(block, axis, line)
  Halves { low, high } = split(block, axis, line)
  side = if 0 < cutter.cells_in(low) < cutter.minimum { low } else { high }
  some_counted(cutter.habitat, other => cutter.zone.has(other) and side.has(other))
  prove every other: Cell {
    if side.has(other) {
      cutter.cells_in(square_around(other, cutter.grid).overlap(region)) <= cutter.cells_in(side)
    }
  } by {
    square_is_inside(cutter, region, side, other)
  }
}

proof fn square_is_inside(cutter: Cutter, region: Area, block: Area, cell: Cell) {
  require block.has(cell), follows_grid(block, region, cutter.grid)
  claim cutter.cells_in(square_around(cell, cutter.grid).overlap(region)) <= cutter.cells_in(block)

  square = square_around(cell, cutter.grid).overlap(region)
  parts_add_up(
    cutter.habitat,
    other => cutter.zone.has(other) and block.has(other),
    other => cutter.zone.has(other) and square.has(other),
    other => cutter.zone.has(other) and block.has(other) and not square.has(other),
  )
}

// A finest block has no empty margin, so it reaches no further than the squares of the zone.
pub proof fn finest_is_tight(cutter: Cutter, block: Area, bound: Area) {
  require cutter.is_finest(block), cutter.cells_in(block) >= cutter.minimum
  require every cell: Cell { bound.has(cell) or not cutter.zone.has(cell) }
  claim block.is_within(grown(bound, cutter.grid))

  squares = grown(bound, cutter.grid)
  some_counted(cutter.habitat, cell => cutter.zone.has(cell) and block.has(cell))
  has_cells_on_both_sides(cutter, block, :west_east, squares.west)     // No margin to the west.
  has_cells_on_both_sides(cutter, block, :west_east, squares.east)     // The same for the east,
  has_cells_on_both_sides(cutter, block, :south_north, squares.south)  // for the south,
  has_cells_on_both_sides(cutter, block, :south_north, squares.north)  // and for the north.
}

proof fn has_cells_on_both_sides(cutter: Cutter, block: Area, axis: Axis, line: Position) {
  require cutter.is_finest(block), cutter.cells_in(block) >= cutter.minimum
  claim if span(block, axis).0 < line < span(block, axis).1 and line % cutter.grid == 0 {
    (any cell: Cell { cutter.zone.has(cell) and along(cell, axis) < line })
      and (any cell: Cell { cutter.zone.has(cell) and along(cell, axis) >= line })
  }

  Halves { low, high } = split(block, axis, line)
  halves_add_up(cutter, block, axis, line)

  // A possible cell on this side gives it a count above zero.
  some_counted(cutter.habitat, cell => cutter.zone.has(cell) and low.has(cell))

  // The other side too.
  some_counted(cutter.habitat, cell => cutter.zone.has(cell) and high.has(cell))
}
