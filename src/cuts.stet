// Cuts a region along a grid's lines into blocks, each of which has enough possible cells.
//
// The cuts never depend on where a sighting is. Growing a square around the sighting until it's
// large enough would be simpler, but would give the place away: a recipient who knows the method
// can tell that a grown area came from the sparse square in it.
part cuts_laws, cuts_model

import ./geometry { max_side, Area, Cell, Position, Zone }
import ./habitat { none_counted, one_counted, parts_add_up, some_counted, Habitat }

// The side of a grid's squares, in cells. Every grid starts at the map's south-west corner.
pub type GridSize = Int where 1 <= it <= max_side

pub type Minimum = Int where 1 <= it <= max_side * max_side

// A cell is possible if it's both habitat and in the zone.
pub data Cutter { habitat: read Habitat, zone: Zone, grid: GridSize, minimum: Minimum }

type Axis = west_east | south_north

data Halves { low: Area, high: Area }

// An area on the way down to a block, and how many possible cells it has.
pub data Stage { area: Area, count: Int }

// Its trail starts at the region, and ends at the block itself.
pub data Block { area: Area, cells: List<Cell>, trail: List<Stage> }

// Sorts cells into their blocks of the region. Each cut is worked out once for all of them.
// allow(deep-input): each cut narrows the region, so the map's size limits the depth.
pub fn Cutter.blocks(self, region: Area, cells: [Cell]) -> List<Block> {
  decreases 2 * max_side + region.east - region.west + region.north - region.south
  claim every block in result {
    every cell in block.cells {
      cells.has(cell)
        and block.area == @block_of(region, cell)
        and @is_trail(block.trail, region, cell)
    }
  }

  if cells.is_empty() { return [] }
  stage = Stage { area: region, count: @count(region) }
  halves = @cut(region) else return [Block { area: region, cells, trail: [stage] }]
  var blocks = @blocks(halves.low, cells.filter(cell => halves.low.has(cell)))
  blocks.append(@blocks(halves.high, cells.filter(cell => not halves.low.has(cell))))
  for edit block in blocks { block.trail.insert(0, stage) }
  blocks
}

pub spec fn Cutter.is_trail(self, trail: [Stage], region: Area, cell: Cell) -> Bool {
  decreases trail.size
  claim if result {
    trail.size > 0
      and trail[trail.size - 1].area == @block_of(region, cell)
      and every stage in trail { stage.count == @cells_in(stage.area) }
  }

  trail.size > 0
    and trail[0].area == region
    and trail[0].count == @cells_in(region)
    and if @cut(region) is some(halves) {
      @is_trail(trail[1..], halves.side_with(cell), cell)
    } else {
      trail.size == 1
    }
}

// The place of the last area that two cutters' trails for a cell share, which takes no counting.
pub fn fork_in(first: [Stage], second: [Stage]) -> Size {
  claim part_after(first, second, result)

  var at = 0
  while at + 1 < min(first.size, second.size) and first[at + 1].area == second[at + 1].area {
    at += 1
  }

  at
}

pub spec fn part_after(first: [Stage], second: [Stage], at: Int) -> Bool {
  shorter = min(first.size, second.size)
  (at == 0 or 0 < at < shorter)
    and (every i in 1..=at { first[i].area == second[i].area })
    and (at + 1 >= shorter or first[at + 1].area != second[at + 1].area)
}

// The cell is one of enough possible cells in the area.
pub spec fn Cutter.hides(self, area: Area, cell: Cell) -> Bool {
  @habitat.has(cell) and @zone.has(cell) and area.has(cell) and @cells_in(area) >= @minimum
}

// The block is made of whole squares of the grid, except where the region's border crosses them.
pub spec fn follows_grid(block: Area, region: Area, grid: GridSize) -> Bool {
  (block.west == region.west or block.west > region.west and block.west % grid == 0)
    and (block.south == region.south or block.south > region.south and block.south % grid == 0)
    and (block.east == region.east or block.east < region.east and block.east % grid == 0)
    and (block.north == region.north or block.north < region.north and block.north % grid == 0)
}

pub spec fn share_square(cell: Cell, other: Cell, grid: GridSize) -> Bool {
  cell.x / grid == other.x / grid and cell.y / grid == other.y / grid
}

// The square of the grid that has the cell.
pub fn square_around(cell: Cell, grid: GridSize) -> Area {
  claim every other: Cell {
    result.has(other)
      == (share_square(cell, other, grid) and other.x < max_side and other.y < max_side)
  }

  (west, south) = (cell.x - cell.x % grid, cell.y - cell.y % grid)
  Area { west, south, east: min(west + grid, max_side), north: min(south + grid, max_side) }
}

// The squares of the grid that the area reaches into.
pub fn grown(area: Area, grid: GridSize) -> Area {
  claim area.is_within(result)
  claim result.west % grid == 0 and area.west - result.west < grid
  claim result.south % grid == 0 and area.south - result.south < grid
  claim (result.east % grid == 0 or result.east == max_side) and result.east - area.east < grid
  claim (result.north % grid == 0 or result.north == max_side) and result.north - area.north < grid

  Area {
    west: area.west - area.west % grid,
    south: area.south - area.south % grid,
    east: min(area.east.round_up(grid), max_side),
    north: min(area.north.round_up(grid), max_side),
  }
}

// Any line of the grid that crosses the area would leave too few possible cells on one side.
pub spec fn Cutter.is_finest(self, area: Area) -> Bool {
  every axis: Axis {
    every line: Position { not @can_cut(area, axis, line) }
  }
}

spec fn Cutter.can_cut(self, area: Area, axis: Axis, line: Position) -> Bool {
  (start, end) = span(area, axis)
  start < line < end
    and line % @grid == 0
    and not (0 < @cells_in(split(area, axis, line).low) < @minimum)
    and not (0 < @cells_in(split(area, axis, line).high) < @minimum)
}

pub spec fn Cutter.cells_in(self, area: Area) -> Int {
  @habitat.cells_where(cell => @zone.has(cell) and area.has(cell))
}

fn Cutter.count(self, area: Area) -> Int { @habitat.count_within(@zone, area) }

// Chooses the next cut, or returns none if no cut is safe. Empty margins go first, and then the
// longer side is halved, which keeps the blocks compact.
//
// Careful: the blocks of grants that are already made depend on this choice, so it mustn't change.
fn Cutter.cut(self, area: Area) -> Halves? {
  claim if result is some(halves) { @is_safe(area, halves) }
  claim if result is none and @cells_in(area) >= @minimum { @is_finest(area) }

  // A zone can have thousands of pieces, and the searches below count it many times.
  nearby = Cutter { habitat: @habitat, zone: @zone.within(area), grid: @grid, minimum: @minimum }
  total = nearby.count(area)
  is_wide = area.east - area.west >= area.north - area.south
  axes: [Axis; 2] = if is_wide { [:west_east, :south_north] } else { [:south_north, :west_east] }
  proof counts_agree(self, nearby, area)
  for done, axis in axes {
    invariant if total >= @minimum {
      every i in 0..done { @has_no_margin(area, axes[i]) }
    }

    first = nearby.square_of(area, axis, 1)
    if nearby.cut_before(area, axis, first) is some(halves) { return halves }
    last = nearby.square_of(area, axis, total)
    if nearby.cut_before(area, axis, last + 1) is some(halves) { return halves }
    prove if total >= @minimum { @has_no_margin(area, axis) } by {
      margins_are_found(self, area, axis, first, last)
    }
  }

  // If any line along an axis is safe, then so is one of the two beside the middle cell.
  for done, axis in axes {
    invariant if total >= @minimum {
      every i in 0..done { @has_no_inner_cut(area, axes[i]) }
    }

    middle = nearby.square_of(area, axis, total.ceil_div(2))
    if nearby.cut_before(area, axis, middle + 1) is some(halves) { return halves }
    if nearby.cut_before(area, axis, middle) is some(halves) { return halves }
    prove if total >= @minimum { @has_no_inner_cut(area, axis) } by {
      middle_is_best(self, area, axis, middle)
    }
  }

  prove if total >= @minimum { @is_finest(area) } by { no_cut_is_left(self, area) }

  none
}

// Returns the grid's column or row that has the area's nth possible cell, going along the axis.
fn Cutter.square_of(self, area: Area, axis: Axis, nth: Int) -> Int {
  claim if 1 <= nth <= @cells_in(area) { @has_nth(area, axis, result, nth) }

  (start, end) = span(area, axis)
  var low = start, high = end
  proof counts_at_ends(self, area, axis)

  // Most zones are one small piece of a large area.
  if @zone.pieces is [piece] and piece.is_within(area) and 1 <= nth <= @count(area) {
    (low, high) = span(piece, axis)
    proof piece_has_them_all(self, area, axis, piece)
  }

  while high - low > 1 {
    invariant if 1 <= nth <= @cells_in(area) {
      start <= low < high <= end
        and @cells_before(area, axis, low) < nth <= @cells_before(area, axis, high)
    }

    middle = (low + high) / 2
    proof halves_add_up(self, area, axis, middle)
    if @count(split(area, axis, middle).low) >= nth { high = middle } else { low = middle }
  }

  spec square = low / @grid
  proof counts_grow(self, area, axis, square * @grid, low)
  proof counts_grow(self, area, axis, low + 1, (square + 1) * @grid)
  low / @grid
}

// Cuts along the line where that column or row of the grid starts, if that's safe.
fn Cutter.cut_before(self, area: Area, axis: Axis, square: Int) -> Halves? {
  claim if result is some(halves) { @is_safe(area, halves) }
  claim if result is none { @is_refused(area, axis, square) }

  (start, end) = span(area, axis)
  line = square * @grid
  if not (start < line < end) { return none }
  halves = split(area, axis, line)
  proof halves_add_up(self, area, axis, line)
  if 0 < @count(halves.low) < @minimum or 0 < @count(halves.high) < @minimum { return none }
  halves
}

fn span(area: Area, axis: Axis) -> (Position, Position) {
  match axis {
    :west_east => (area.west, area.east)
    :south_north => (area.south, area.north)
  }
}

fn split(area: Area, axis: Axis, line: Position) -> Halves {
  match axis {
    :west_east => Halves { low: Area { ..area, east: line }, high: Area { ..area, west: line } }
    :south_north => Halves { low: Area { ..area, north: line }, high: Area { ..area, south: line } }
  }
}

fn Halves.side_with(self, cell: Cell) -> Area {
  if @low.has(cell) { @low } else { @high }
}

// The halves meet on a line of the grid, and each has either enough possible cells or none.
spec fn Cutter.is_safe(self, area: Area, halves: Halves) -> Bool {
  (x, y) = (halves.low.east, halves.low.north)
  is_on_grid = area.west < x < area.east and x % @grid == 0 and halves == split(area, :west_east, x)
    or area.south < y < area.north and y % @grid == 0 and halves == split(area, :south_north, y)

  is_on_grid
    and not (0 < @cells_in(halves.low) < @minimum)
    and not (0 < @cells_in(halves.high) < @minimum)
}

pub spec fn Cutter.block_of(self, area: Area, cell: Cell) -> Area {
  decreases 2 * max_side + area.east - area.west + area.north - area.south
  claim every other: Cell {
    if result.has(other) { area.has(other) }
  }

  claim result.is_within(area)

  if @cut(area) is some(halves) { @block_of(halves.side_with(cell), cell) } else { area }
}

// Every cell of a block leads to that same block, so a block doesn't tell its cells apart.
pub proof fn block_is_shared(cutter: Cutter, area: Area, cell: Cell, other: Cell) {
  decreases 2 * max_side + area.east - area.west + area.north - area.south
  require cutter.block_of(area, cell).has(other)
  claim cutter.block_of(area, other) == cutter.block_of(area, cell)

  if cutter.cut(area) is some(halves) {
    block_is_shared(cutter, halves.side_with(cell), cell, other)
  }
}

pub spec fn Cutter.fork_of(self, other: Cutter, area: Area, cell: Cell) -> Area {
  decreases 2 * max_side + area.east - area.west + area.north - area.south
  claim follows_grid(result, area, @grid)
  claim @block_of(result, cell) == @block_of(area, cell)
  claim other.block_of(result, cell) == other.block_of(area, cell)

  if @cut(area) is some(halves) and other.cut(area) == halves {
    @fork_of(other, halves.side_with(cell), cell)
  } else {
    area
  }
}

// Nor does a fork.
pub proof fn fork_is_shared(first: Cutter, second: Cutter, area: Area, cell: Cell, other: Cell) {
  decreases 2 * max_side + area.east - area.west + area.north - area.south
  claim if first.fork_of(second, area, cell).has(other) {
    first.fork_of(second, area, other) == first.fork_of(second, area, cell)
  }

  if first.cut(area) is some(halves) {
    fork_is_shared(first, second, halves.side_with(cell), cell, other)
  }
}

pub proof fn trails_part_at_fork(
  first: Cutter,
  second: Cutter,
  mine: [Stage],
  theirs: [Stage],
  area: Area,
  cell: Cell,
  at: Int,
) {
  decreases mine.size
  require first.is_trail(mine, area, cell), second.is_trail(theirs, area, cell)
  require part_after(mine, theirs, at)
  claim mine[at].area == first.fork_of(second, area, cell) and theirs[at].area == mine[at].area

  prove if first.cut(area) is some(halves) {
    mine.size > 1 and mine[1].area == halves.side_with(cell)
  }

  prove if second.cut(area) is some(halves) {
    theirs.size > 1 and theirs[1].area == halves.side_with(cell)
  }

  if at > 0 {
    trails_part_at_fork(first, second, mine[1..], theirs[1..], mine[1].area, cell, at - 1)
  }
}
