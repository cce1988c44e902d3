// Why what's shown of a recent sighting leaves the larger minimum, and why a delay gives nothing
// away. A recent sighting is only shown where `also_meets` is true.
part of blur

// Once any grant has shown a cell without delay, the larger minimum of habitat cells stay possible.
pub proof fn more_stay_possible(
  blurrer: Blurrer,
  larger: Minimum,
  granted: [Lens],
  lens: Lens,
  cell: Cell,
) {
  require blurrer.habitat.has(cell), granted.has(lens)
  require blurrer.answer(granted, lens, cell) is :shown(_)
  require blurrer.also_meets(larger, granted, lens, cell)
  claim blurrer.with_minimum(larger)
    .has_enough(blurrer.with_minimum(larger).knowledge(granted, cell).possible)

  enough_stay_possible(blurrer.with_minimum(larger), granted, lens, cell)
}

// They really are possible, since every grant holds them all back or gives them all one answer.
pub proof fn recent_cells_look_alike(
  blurrer: Blurrer,
  larger: Minimum,
  granted: [Lens],
  lens: Lens,
  cell: Cell,
  other: Cell,
) {
  require blurrer.habitat.has(cell), blurrer.habitat.has(other), granted.has(lens)
  require blurrer.with_minimum(larger).knowledge(granted, cell).possible.has(other)
  claim blurrer.also_meets(larger, granted, lens, other)
    == blurrer.also_meets(larger, granted, lens, cell)
  claim if blurrer.also_meets(larger, granted, lens, cell) {
    blurrer.answer(granted, lens, other) == blurrer.answer(granted, lens, cell)
  }

  knowledge_is_in_step(blurrer.with_minimum(larger), granted, lens, cell, other)
  steps_agree(blurrer.with_minimum(larger), blurrer, granted, lens, cell, other)
}

// Whether a sighting was delayed rules out none of the cells that its areas leave possible.
pub proof fn delays_tell_nothing(
  blurrer: Blurrer,
  larger: Minimum,
  granted: [Lens],
  lens: Lens,
  cell: Cell,
  other: Cell,
) {
  require blurrer.habitat.has(cell), blurrer.habitat.has(other), granted.has(lens)
  require blurrer.knowledge(granted, cell).possible.has(other)
  claim blurrer.also_meets(larger, granted, lens, other)
    == blurrer.also_meets(larger, granted, lens, cell)

  knowledge_is_in_step(blurrer, granted, lens, cell, other)
  steps_agree(blurrer, blurrer.with_minimum(larger), granted, lens, cell, other)
}

proof fn knowledge_is_in_step(
  blurrer: Blurrer,
  granted: [Lens],
  lens: Lens,
  cell: Cell,
  other: Cell,
) {
  require granted.has(lens), blurrer.knowledge(granted, cell).possible.has(other)
  claim blurrer.step(granted, lens, cell).known.possible.has(other)

  knowledge_only_grows(blurrer, granted, earlier(granted, lens).size + 1, cell)
}

proof fn step_is_shared(blurrer: Blurrer, granted: [Lens], lens: Lens, cell: Cell, other: Cell) {
  claim if blurrer.step(granted, lens, cell).known.possible.has(other) {
    blurrer.step(granted, lens, other) == blurrer.step(granted, lens, cell)
  }

  if not blurrer.step(granted, lens, cell).known.possible.has(other) { return }
  before = blurrer.replayed(earlier(granted, lens), cell) else return
  look_is_shared(blurrer, before, lens, cell, other)
  replay_is_shared(blurrer, earlier(granted, lens), cell, other)
}

// If the first blurrer can't tell two cells apart, nor can a second that agrees with it on either.
proof fn steps_agree(
  first: Blurrer,
  second: Blurrer,
  granted: [Lens],
  lens: Lens,
  cell: Cell,
  other: Cell,
) {
  require first.habitat.has(cell), first.habitat.has(other)
  require first.step(granted, lens, cell).known.possible.has(other)
  claim first.step(granted, lens, other) == first.step(granted, lens, cell)
  claim first.step(granted, lens, cell).known.possible.has(cell)
  claim if second.step(granted, lens, cell).known.possible.has(other)
      or second.step(granted, lens, other).known.possible.has(cell) {
    second.step(granted, lens, other) == second.step(granted, lens, cell)
  }

  step_is_shared(first, granted, lens, cell, other)

  // If the second agrees with it on either cell, then it leaves the other one possible too.
  step_is_shared(second, granted, lens, cell, other)
  step_is_shared(second, granted, lens, other, cell)  // The same, the other way round.
}
