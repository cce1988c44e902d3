// Why there really is a neighbor to shield when the reason is `shields_neighbor`.
part of reasons

// Another square of the same area has some possible cells, but too few.
pub proof fn neighbor_is_real(judge: Judge, cell: Cell, area: Area, left: Int) {
  require judge.terrain.habitat.has(cell), judge.answer(cell) == :shown(area)
  require judge.leaves_in_square(cell, left)
  require for_coarsening(judge, cell, area, left)?.code == :shields_neighbor
  claim any other: Cell {
    area.has(other)
      and not share_square(cell, other, judge.terms.lens.grid)
      and 0 < left_in_square(judge, known_before(judge, cell), other) < judge.terrain.minimum
  }

  cutter = judge.terrain.blurrer().cutter(known_before(judge, cell), judge.terms.lens)
  cuts.has_sparse_square(cutter, judge.terms.lens.region, area, cell)
  known = known_before(judge, cell)
  Lens { region, grid } = judge.terms.lens
  prove every other: Cell {
    if cutter.habitat.has(other)
        and cutter.zone.has(other)
        and area.has(other)
        and cutter.cells_in(square_around(other, grid).overlap(region)) < cutter.minimum {
      not share_square(cell, other, grid)
        and 0 < left_in_square(judge, known, other) < judge.terrain.minimum
    }
  } by {
    square_counts(judge, known, cell, other)
  }
}

proof fn square_counts(judge: Judge, known: Knowledge, cell: Cell, other: Cell) {
  require judge.terrain.habitat.has(other),
    known.possible.has(other),
    judge.terms.lens.region.has(other)
  claim 0
    < left_in_square(judge, known, other)
    == judge.terrain.blurrer()
      .cutter(known, judge.terms.lens)
      .cells_in(square_around(other, judge.terms.lens.grid).overlap(judge.terms.lens.region))
  claim if share_square(cell, other, judge.terms.lens.grid) {
    left_in_square(judge, known, other) == left_in_square(judge, known, cell)
  }

  Lens { region, grid } = judge.terms.lens
  one_counted(
    judge.terrain.habitat,
    other,
    it => share_square(other, it, grid) and region.has(it) and known.possible.has(it),
  )
}
