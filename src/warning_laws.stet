// Why warnings tell nothing that fetches don't, under either minimum, and which ones are given.
part of blur

// A cell that's warned of is shown under both minimums, so each has enough cells stay possible.
pub proof fn warned_cells_are_shown(
  blurrer: Blurrer,
  larger: Minimum,
  granted: [Lens],
  lens: Lens,
  cell: Cell,
) {
  claim if blurrer.warning(larger, granted, lens, cell) is not none {
    blurrer.answer(granted, lens, cell) is :shown(_)
      and blurrer.with_minimum(larger).answer(granted, lens, cell) is :shown(_)
  }
}

// Every cell that's possible under either minimum gets the same warning, or none.
pub proof fn warnings_tell_nothing(
  blurrer: Blurrer,
  larger: Minimum,
  granted: [Lens],
  lens: Lens,
  cell: Cell,
  other: Cell,
  owed: Minimum,
) {
  require blurrer.habitat.has(cell), blurrer.habitat.has(other), granted.has(lens)
  require owed == blurrer.minimum or owed == larger
  require blurrer.with_minimum(owed).knowledge(granted, cell).possible.has(other)
  claim blurrer.warning(larger, granted, lens, other)
    == blurrer.warning(larger, granted, lens, cell)

  lenses = earlier(granted, lens)
  knowledge_only_grows(blurrer.with_minimum(owed), granted, lenses.size + 1, cell)
  mine = blurrer.watched(larger, lenses, cell) else return
  theirs = blurrer.watched(larger, lenses, other) else return
  outlooks_are_sound(blurrer, larger, lenses, cell)
  outlooks_are_sound(blurrer, larger, lenses, other)  // The last step needs it of both cells.
  outlooks_are_linked(blurrer, larger, lenses, cell, other)
  watch_is_shared(blurrer, larger, mine, theirs, lens, cell, other)
}

// A warning follows the grid and contains the fetch's area. It's that area if there's no delay.
pub proof fn warnings_fit(
  blurrer: Blurrer,
  larger: Minimum,
  granted: [Lens],
  lens: Lens,
  cell: Cell,
) {
  require blurrer.habitat.has(cell)
  claim if blurrer.warning(larger, granted, lens, cell) is some(area) {
    cuts.follows_grid(area, lens.region, lens.grid)
      and blurrer.answer(granted, lens, cell) is :shown(block)
      and block.is_within(area)
  }

  claim if blurrer.answer(granted, lens, cell) is :shown(block)
      and blurrer.also_meets(larger, granted, lens, cell) {
    blurrer.warning(larger, granted, lens, cell) == block
  }

  before = blurrer.watched(larger, earlier(granted, lens), cell) else return
  outlooks_are_sound(blurrer, larger, earlier(granted, lens), cell)
  watch_fits(blurrer, larger, before, lens, cell)
}

// An organization's first lens warns of every cell, if its region has the larger minimum.
pub proof fn first_lens_warns(
  blurrer: Blurrer,
  larger: Minimum,
  granted: [Lens],
  lens: Lens,
  cell: Cell,
) {
  require granted.is_empty() or granted[0] == lens, lens.region.has(cell)
  require blurrer.minimum <= larger <= blurrer.habitat.cells_where(other => lens.region.has(other))
  claim blurrer.warning(larger, granted, lens, cell) is not none
}

// A later one repeats or narrows each earlier warning that's wholly inside its region.
pub proof fn warnings_carry_over(
  blurrer: Blurrer,
  larger: Minimum,
  granted: [Lens],
  first: Lens,
  lens: Lens,
  cell: Cell,
  area: Area,
) {
  require blurrer.habitat.has(cell), comes_before(granted, first, lens)
  require blurrer.warning(larger, granted, first, cell) == area, area.is_within(lens.region)
  claim blurrer.warning(larger, granted, lens, cell) is some(again)
    and again.is_within(cuts.grown(area, lens.grid))

  lenses = earlier(granted, lens)
  before = blurrer.watched(larger, lenses, cell) else return
  at = earlier(granted, first).size
  told_only_narrows(blurrer, larger, lenses, at + 1, cell)
  outlooks_are_sound(blurrer, larger, lenses, cell)
  watch_carries_over(blurrer, larger, before, lens, cell, area)
}

// The second needn't have been granted yet, as in a preview.
pub spec fn comes_before(granted: [Lens], first: Lens, second: Lens) -> Bool {
  granted.find(first) is some(at) and at < (granted.find(second) else granted.size)
}

// This is none only if some step doesn't return, as when it runs out of memory.
spec fn Blurrer.watched(self, larger: Minimum, lenses: [Lens], cell: Cell) -> Outlook? {
  last = lenses.last() else return @first_outlook()
  @outlook_after(larger, try @watched(larger, lenses[..lenses.size - 1], cell), last, cell)
}

fn Blurrer.outlook_after(
  self,
  larger: Minimum,
  before: Outlook,
  lens: Lens,
  cell: Cell,
) -> Outlook? {
  @watch(larger, before, lens, cell)
}

// Once there has been a warning, each minimum leaves enough cells, and they're all in its area.
spec fn Blurrer.is_sound(self, larger: Minimum, outlook: Outlook, cell: Cell) -> Bool {
  @is_safe(outlook.usual.known, cell)
    and @with_minimum(larger).is_safe(outlook.strict.known, cell)
    and if outlook.told is some(area) {
      outlook.usual.known.is_inside(area) and outlook.strict.known.is_inside(area)
    }
}

spec fn Knowledge.is_inside(self, area: Area) -> Bool {
  @is_disclosed and every cell: Cell { area.has(cell) or not @possible.has(cell) }
}

// If a minimum can't tell two cells apart, then nor can the warnings.
spec fn are_linked(mine: Outlook, theirs: Outlook, cell: Cell, other: Cell) -> Bool {
  warned_alike = mine.told == theirs.told and mine.warning == theirs.warning
  (if confuses(mine.usual, theirs.usual, cell, other) {
    mine.usual == theirs.usual and warned_alike
  })
    and if confuses(mine.strict, theirs.strict, cell, other) {
      mine.strict == theirs.strict and warned_alike
    }
}

spec fn confuses(mine: Step, theirs: Step, cell: Cell, other: Cell) -> Bool {
  mine.known.possible.has(other) or theirs.known.possible.has(cell)
}

proof fn outlooks_are_sound(blurrer: Blurrer, larger: Minimum, lenses: [Lens], cell: Cell) {
  require blurrer.habitat.has(cell)
  claim if blurrer.watched(larger, lenses, cell) is some(outlook) {
    blurrer.is_sound(larger, outlook, cell)
  }

  last = lenses.last() else return
  rest = lenses[..lenses.size - 1]
  before = blurrer.watched(larger, rest, cell) else return
  outlooks_are_sound(blurrer, larger, rest, cell)
  watch_is_sound(blurrer, larger, before, last, cell)
}

proof fn watch_is_sound(
  blurrer: Blurrer,
  larger: Minimum,
  before: Outlook,
  lens: Lens,
  cell: Cell,
) {
  require blurrer.habitat.has(cell), blurrer.is_sound(larger, before, cell)
  claim blurrer.is_sound(larger, blurrer.watch(larger, before, lens, cell), cell)

  look_is_safe(blurrer, before.usual.known, lens, cell)
  look_is_safe(blurrer.with_minimum(larger), before.strict.known, lens, cell)
}

proof fn outlooks_are_linked(
  blurrer: Blurrer,
  larger: Minimum,
  lenses: [Lens],
  cell: Cell,
  other: Cell,
) {
  require blurrer.habitat.has(cell), blurrer.habitat.has(other)
  claim if blurrer.watched(larger, lenses, cell) is some(mine)
      and blurrer.watched(larger, lenses, other) is some(theirs) {
    are_linked(mine, theirs, cell, other)
  }

  last = lenses.last() else return
  rest = lenses[..lenses.size - 1]
  mine = blurrer.watched(larger, rest, cell) else return
  theirs = blurrer.watched(larger, rest, other) else return
  outlooks_are_sound(blurrer, larger, rest, cell)
  outlooks_are_sound(blurrer, larger, rest, other)  // The next step needs it of both cells.
  outlooks_are_linked(blurrer, larger, rest, cell, other)
  watch_is_shared(blurrer, larger, mine, theirs, last, cell, other)
}

proof fn watch_is_shared(
  blurrer: Blurrer,
  larger: Minimum,
  mine: Outlook,
  theirs: Outlook,
  lens: Lens,
  cell: Cell,
  other: Cell,
) {
  require blurrer.habitat.has(cell), blurrer.habitat.has(other)
  require blurrer.is_sound(larger, mine, cell), blurrer.is_sound(larger, theirs, other)
  require are_linked(mine, theirs, cell, other)
  claim are_linked(
    blurrer.watch(larger, mine, lens, cell),
    blurrer.watch(larger, theirs, lens, other),
    cell,
    other,
  )

  wide = blurrer.with_minimum(larger)
  looks_are_linked(blurrer, mine.usual.known, theirs.usual.known, lens, cell, other)
  looks_are_linked(wide, mine.strict.known, theirs.strict.known, lens, cell, other)
  fork_is_shared(blurrer, larger, mine, lens, cell, other)
  fork_is_shared(blurrer, larger, theirs, lens, other, cell)
  if carried_over(mine.told, lens) is not none {
    region_is_safe(blurrer, mine.usual.known, lens.region, cell)
    region_is_safe(wide, mine.strict.known, lens.region, cell)
  }

  if carried_over(theirs.told, lens) is not none {
    region_is_safe(blurrer, theirs.usual.known, lens.region, other)
    region_is_safe(wide, theirs.strict.known, lens.region, other)
  }
}

proof fn looks_are_linked(
  blurrer: Blurrer,
  mine: Knowledge,
  theirs: Knowledge,
  lens: Lens,
  cell: Cell,
  other: Cell,
) {
  require if mine.possible.has(other) or theirs.possible.has(cell) { mine == theirs }
  claim if confuses(
    blurrer.look(mine, lens, cell),
    blurrer.look(theirs, lens, other),
    cell,
    other,
  ) {
    (mine.possible.has(other) or theirs.possible.has(cell))
      and blurrer.look(mine, lens, cell) == blurrer.look(theirs, lens, other)
  }

  if blurrer.look(mine, lens, cell).known.possible.has(other) {
    look_is_shared(blurrer, mine, lens, cell, other)
  } else if blurrer.look(theirs, lens, other).known.possible.has(cell) {
    look_is_shared(blurrer, theirs, lens, other, cell)
  }
}

proof fn fork_is_shared(
  blurrer: Blurrer,
  larger: Minimum,
  before: Outlook,
  lens: Lens,
  cell: Cell,
  other: Cell,
) {
  spec fine = blurrer.cutter(before.usual.known, lens)
  spec wide = blurrer.with_minimum(larger).cutter(before.strict.known, lens)
  claim if fine.fork_of(wide, lens.region, cell).has(other) {
    fine.fork_of(wide, lens.region, other) == fine.fork_of(wide, lens.region, cell)
  }

  cuts.fork_is_shared(fine, wide, lens.region, cell, other)
}

// A border that cuts none of the possible cells is no danger.
proof fn region_is_safe(blurrer: Blurrer, known: Knowledge, region: Area, cell: Cell) {
  require blurrer.is_safe(known, cell), known.is_inside(region)
  claim every danger: Danger { not blurrer.is_real(danger, known, region) }

  none_counted(blurrer.habitat, other => known.possible.has(other) and not region.has(other))
}

proof fn watch_fits(blurrer: Blurrer, larger: Minimum, before: Outlook, lens: Lens, cell: Cell) {
  require blurrer.habitat.has(cell), blurrer.is_sound(larger, before, cell)

  spec after = blurrer.watch(larger, before, lens, cell)
  claim if after.warning is some(area) {
    cuts.follows_grid(area, lens.region, lens.grid)
      and after.usual.answer is :shown(block)
      and block.is_within(area)
  }

  if before.told is some(told)
      and blurrer.look(before.usual.known, lens, cell).answer is :shown(block) {
    cuts.finest_is_tight(blurrer.cutter(before.usual.known, lens), block, told)
  }
}

proof fn told_only_narrows(blurrer: Blurrer, larger: Minimum, lenses: [Lens], at: Int, cell: Cell) {
  require 0 <= at <= lenses.size
  claim if blurrer.watched(larger, lenses, cell) is some(now) {
    blurrer.watched(larger, lenses[..at], cell) is some(then)
      and if then.warning is some(area) { now.told is some(told) and told.is_within(area) }
  }

  if at < lenses.size {
    told_only_narrows(blurrer, larger, lenses[..lenses.size - 1], at, cell)
  }
}

proof fn watch_carries_over(
  blurrer: Blurrer,
  larger: Minimum,
  before: Outlook,
  lens: Lens,
  cell: Cell,
  area: Area,
) {
  require blurrer.habitat.has(cell), blurrer.is_sound(larger, before, cell)
  require before.told is some(told) and told.is_within(area), area.is_within(lens.region)
  claim blurrer.watch(larger, before, lens, cell).warning is some(again)
    and again.is_within(cuts.grown(area, lens.grid))

  region_is_safe(blurrer, before.usual.known, lens.region, cell)
  region_is_safe(blurrer.with_minimum(larger), before.strict.known, lens.region, cell)
  if blurrer.look(before.usual.known, lens, cell).answer is :shown(block) {
    cuts.finest_is_tight(blurrer.cutter(before.usual.known, lens), block, area)
  }
}
