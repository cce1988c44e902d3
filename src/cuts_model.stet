// Follows the cuts down to one cell, for the models of the blur and of warnings. The server never
// runs this. It uses `Cutter.blocks` and `fork_in`, which are proved to agree with it.
part of cuts

// Returns the block of the region that has this cell.
pub fn Cutter.block(self, region: Area, cell: Cell) -> Area {
  claim if region.has(cell) { result.has(cell) }
  claim if @hides(region, cell) { @hides(result, cell) }
  claim follows_grid(result, region, @grid)
  claim if @hides(region, cell) { @is_finest(result) }
  claim result == @block_of(region, cell)

  var block = region
  while @cut(block) is some(halves) {
    // Each side of a cut has enough possible cells or none, and the cell's own side has one.
    invariant if @hides(region, cell) { @hides(block, cell) }

    block = halves.side_with(cell)
    prove if @hides(region, cell) { @cells_in(block) > 0 } by {
      one_counted(@habitat, cell, other => @zone.has(other) and block.has(other))
    }
  }

  block
}

// The last area that both cutters come to, on the way down to their blocks for this cell.
pub fn Cutter.fork(self, other: Cutter, region: Area, cell: Cell) -> Area {
  claim result == @fork_of(other, region, cell)

  var area = region
  while @shared_cut(other, area) is some(halves) { area = halves.side_with(cell) }
  area
}

fn Cutter.shared_cut(self, other: Cutter, area: Area) -> Halves? {
  halves = try @cut(area)
  if other.cut(area) == halves { halves } else { none }
}
