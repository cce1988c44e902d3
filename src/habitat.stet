// The cells that snow leopards use, and how many of them lie in an area or a zone.
import ./geometry { layers, max_side, Area, Cell, Position, Zone }
import ./tally

pub type Habitat {
  pub readonly width: Position,
  pub readonly height: Position,
  rows: List<List<Bool>>,  // from south to north
  // `corners[y][x]` counts the habitat that's south of y and west of x, so that counting any area
  // takes four lookups.
  corners: List<List<Int>>,
}
  claim @rows.size == @height and every row in @rows { row.size == @width }
  claim @corners.size == @height + 1
  claim every y, line in @corners { is_counted(line, @rows, @width, y) }

pub fn Habitat.new(width: Position, height: Position, take rows: List<List<Bool>>) -> Habitat {
  require rows.size == height, every row in rows { row.size == width }

  var corners: List<List<Int>> = [List.filled(width + 1, 0)]
  for y in 0..height {
    invariant corners.size == y + 1
    invariant every north, line in corners { is_counted(line, rows, width, north) }

    var line: List<Int> = [0], in_row = 0
    for x in 0..width {
      invariant is_counted(line, rows, x, y + 1)
      invariant in_row == corner(rows, x, y + 1) - corner(rows, x, y)

      in_row += Int(rows[y][x])
      line.push(corners[y][x + 1] + in_row)
    }

    corners.push(line)
  }

  Habitat { width, height, rows, corners }
}

pub fn Habitat.extent(self) -> Area { Area { west: 0, south: 0, east: @width, north: @height } }

pub fn Habitat.has(self, cell: Cell) -> Bool { @extent().has(cell) and @rows[cell.y][cell.x] }

// How many of the wanted cells are habitat, counted one by one.
pub spec fn Habitat.cells_where(self, is_wanted: fn(Cell) -> Bool) -> Int {
  tally.cells(@width, @height, cell => is_marked(@rows, cell) and is_wanted(cell))
}

pub fn Habitat.count(self, area: Area) -> Int {
  claim result == @cells_where(cell => area.has(cell))

  if area.is_empty() {
    proof none_counted(self, cell => area.has(cell))
    return 0
  }

  proof tally.area_from_corners(
    @width,
    @height,
    area,
    cell => is_marked(@rows, cell),
    cell => is_marked(@rows, cell) and area.has(cell),
  )
  (west, east) = (min(area.west, @width), min(area.east, @width))
  (south, north) = (min(area.south, @height), min(area.north, @height))
  @corners[north][east] - @corners[north][west] - @corners[south][east] + @corners[south][west]
}

// Counts the habitat that's in both the zone and the area.
pub fn Habitat.count_within(self, zone: Zone, area: Area) -> Int {
  claim result == @cells_where(cell => zone.has(cell) and area.has(cell))

  var total = 0
  proof none_counted(self, cell => is_in_first(zone, 0, cell) and area.has(cell))
  for done, piece in zone.pieces {
    invariant total == @cells_where(cell => is_in_first(zone, done, cell) and area.has(cell))

    common = piece.overlap(area)
    proof parts_add_up(
      self,
      cell => is_in_first(zone, done + 1, cell) and area.has(cell),
      cell => is_in_first(zone, done, cell) and area.has(cell),
      cell => common.has(cell),
    )
    total += @count(common)
  }

  total
}

pub fn Habitat.count_in(self, zone: Zone) -> Int {
  claim result == @cells_where(cell => zone.has(cell))

  @count_within(zone, @extent())
}

// Zones with more pieces than this are compared a band of rows at a time.
const few_pieces = 200
const band_height = 16

// Whether two zones have the same habitat cells.
pub fn Habitat.is_same_in(self, first: Zone, second: Zone) -> Bool {
  claim result == every cell: Cell {
    if @has(cell) { first.has(cell) == second.has(cell) }
  }

  if first == second { return true }
  if min(first.pieces.size, second.pieces.size) <= few_pieces {
    return @is_same_by_pairs(first, second)
  }

  for n in 0..max_side / band_height {
    invariant every cell: Cell {
      if @has(cell) and cell.y < n * band_height { first.has(cell) == second.has(cell) }
    }

    band = Area { west: 0, south: n * band_height, east: max_side, north: (n + 1) * band_height }
    if not @is_same_by_pairs(first.within(band), second.within(band)) { return false }
  }

  true
}

// This tries each piece of one zone against each of the other's.
fn Habitat.is_same_by_pairs(self, first: Zone, second: Zone) -> Bool {
  claim result == every cell: Cell {
    if @has(cell) { first.has(cell) == second.has(cell) }
  }

  var common = 0
  proof none_counted(self, cell => first.has(cell) and is_in_first(second, 0, cell))
  for done, piece in second.pieces {
    invariant common == @cells_where(cell => first.has(cell) and is_in_first(second, done, cell))

    proof parts_add_up(
      self,
      cell => first.has(cell) and is_in_first(second, done + 1, cell),
      cell => first.has(cell) and is_in_first(second, done, cell),
      cell => first.has(cell) and piece.has(cell),
    )
    common += @count_within(first, piece)
  }

  proof part_is_whole(self, cell => first.has(cell), cell => first.has(cell) and second.has(cell))
  proof part_is_whole(self, cell => second.has(cell), cell => first.has(cell) and second.has(cell))
  common == @count_in(first) and common == @count_in(second)
}

spec fn is_in_first(zone: Zone, pieces: Int, cell: Cell) -> Bool {
  0 <= pieces <= zone.pieces.size and layers(zone.pieces[..pieces], cell) > 0
}

spec fn is_marked(rows: [List<Bool>], cell: Cell) -> Bool {
  cell.y < rows.size and cell.x < rows[cell.y].size and rows[cell.y][cell.x]
}

spec fn corner(rows: [List<Bool>], east: Position, north: Position) -> Int {
  tally.cells(east, north, cell => is_marked(rows, cell))
}

spec fn is_counted(line: [Int], rows: [List<Bool>], width: Position, north: Position) -> Bool {
  line.size == width + 1 and every east, total in line { total == corner(rows, east, north) }
}

pub proof fn parts_add_up(
  habitat: Habitat,
  whole: fn(Cell) -> Bool,
  first: fn(Cell) -> Bool,
  second: fn(Cell) -> Bool,
) {
  require every cell: Cell {
    if habitat.extent().has(cell) { Int(whole(cell)) == Int(first(cell)) + Int(second(cell)) }
  }

  claim habitat.cells_where(whole) == habitat.cells_where(first) + habitat.cells_where(second)

  tally.parts_add_up(
    habitat.width,
    habitat.height,
    cell => is_marked(habitat.rows, cell) and whole(cell),
    cell => is_marked(habitat.rows, cell) and first(cell),
    cell => is_marked(habitat.rows, cell) and second(cell),
  )
}

pub proof fn none_counted(habitat: Habitat, is_wanted: fn(Cell) -> Bool) {
  require every cell: Cell { not is_wanted(cell) }
  claim habitat.cells_where(is_wanted) == 0

  parts_add_up(habitat, is_wanted, is_wanted, is_wanted)
}

pub proof fn one_counted(habitat: Habitat, wanted: Cell, is_wanted: fn(Cell) -> Bool) {
  require habitat.has(wanted), is_wanted(wanted)
  claim habitat.cells_where(is_wanted) > 0

  tally.one_counted(
    habitat.width,
    habitat.height,
    wanted,
    cell => is_marked(habitat.rows, cell) and is_wanted(cell),
  )
}

// A part of a set has as much habitat as the whole just when the rest has none.
proof fn part_is_whole(habitat: Habitat, whole: fn(Cell) -> Bool, part: fn(Cell) -> Bool) {
  require every cell: Cell { whole(cell) or not part(cell) }
  claim (habitat.cells_where(part) == habitat.cells_where(whole)) == every cell: Cell {
    if habitat.has(cell) and whole(cell) { part(cell) }
  }

  parts_add_up(habitat, whole, part, cell => whole(cell) and not part(cell))
  some_counted(habitat, cell => whole(cell) and not part(cell))
}

pub proof fn some_counted(habitat: Habitat, is_wanted: fn(Cell) -> Bool) {
  claim (habitat.cells_where(is_wanted) > 0)
    == any cell: Cell { habitat.has(cell) and is_wanted(cell) }

  prove every wanted: Cell {
    if habitat.has(wanted) and is_wanted(wanted) { habitat.cells_where(is_wanted) > 0 }
  } by {
    one_counted(habitat, wanted, is_wanted)
  }

  if every cell: Cell { not (habitat.has(cell) and is_wanted(cell)) } {
    tally.parts_add_up(
      habitat.width,
      habitat.height,
      cell => is_marked(habitat.rows, cell) and is_wanted(cell),
      cell => is_marked(habitat.rows, cell) and is_wanted(cell),
      cell => is_marked(habitat.rows, cell) and is_wanted(cell),
    )
  }
}
