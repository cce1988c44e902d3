// Why no series of grants pinpoints a sighting, changes an answer or withholds without cause.
part of blur

// Once any grant has shown a cell, at least the minimum number of habitat cells stay possible.
pub proof fn enough_stay_possible(blurrer: Blurrer, granted: [Lens], lens: Lens, cell: Cell) {
  require blurrer.habitat.has(cell), granted.has(lens)
  require blurrer.answer(granted, lens, cell) is :shown(_)
  claim blurrer.has_enough(blurrer.knowledge(granted, cell).possible)

  at = earlier(granted, lens).size
  replay_is_safe(blurrer, granted, cell)
  knowledge_only_grows(blurrer, granted, at + 1, cell)
}

// They really are possible, since every grant answers for them just as it does for the true cell.
pub proof fn possible_cells_look_alike(
  blurrer: Blurrer,
  granted: [Lens],
  lens: Lens,
  cell: Cell,
  other: Cell,
) {
  require granted.has(lens), blurrer.knowledge(granted, cell).possible.has(other)
  claim blurrer.answer(granted, lens, other) == blurrer.answer(granted, lens, cell)

  at = earlier(granted, lens).size
  knowledge_only_grows(blurrer, granted, at + 1, cell)
  before = blurrer.replayed(granted[..at], cell) else return
  look_is_shared(blurrer, before, lens, cell, other)
  replay_is_shared(blurrer, granted[..at], cell, other)
}

// The organization is never taken to know more than the answers tell, which would withhold records
// that are safe. A cell is only ruled out by an answer that would have been different for it.
pub proof fn look_alikes_are_possible(blurrer: Blurrer, granted: [Lens], cell: Cell, other: Cell) {
  require granted.all_distinct(lens => lens), blurrer.habitat.has(other)
  require every lens in granted {
    blurrer.answer(granted, lens, other) returns _
      and blurrer.answer(granted, lens, cell) returns _
      and blurrer.answer(granted, lens, other) == blurrer.answer(granted, lens, cell)
  }

  claim blurrer.knowledge(granted, cell).possible.has(other)

  replay_follows_answers(blurrer, granted, granted.size, cell, other)
}

// Nor is it taken to know of a sighting that no answer shows.
pub proof fn disclosed_only_if_shown(blurrer: Blurrer, granted: [Lens], cell: Cell) {
  require granted.all_distinct(lens => lens)
  require every lens in granted {
    blurrer.answer(granted, lens, cell) returns _
      and blurrer.answer(granted, lens, cell) is not :shown(_)
  }

  claim not blurrer.knowledge(granted, cell).is_disclosed

  replay_stays_silent(blurrer, granted, granted.size, cell)
}

// No later grant changes an answer.
pub proof fn answers_are_final(
  blurrer: Blurrer,
  granted: [Lens],
  later: [Lens],
  lens: Lens,
  cell: Cell,
) {
  require granted.has(lens), granted.is_prefix_of(later)
  claim blurrer.answer(later, lens, cell) == blurrer.answer(granted, lens, cell)
}

pub spec fn Blurrer.has_enough(self, zone: Zone) -> Bool {
  @habitat.cells_where(cell => zone.has(cell)) >= @minimum
}

// This is none only if some step doesn't return, as when it runs out of memory.
spec fn Blurrer.replayed(self, lenses: [Lens], cell: Cell) -> Knowledge? {
  last = lenses.last() else return @ignorance()
  @known_after(try @replayed(lenses[..lenses.size - 1], cell), last, cell)
}

fn Blurrer.known_after(self, known: Knowledge, lens: Lens, cell: Cell) -> Knowledge? {
  @look(known, lens, cell).known
}

spec fn Blurrer.is_safe(self, known: Knowledge, cell: Cell) -> Bool {
  known.possible.has(cell) and if known.is_disclosed { @has_enough(known.possible) }
}

proof fn look_is_safe(blurrer: Blurrer, known: Knowledge, lens: Lens, cell: Cell) {
  require blurrer.habitat.has(cell), blurrer.is_safe(known, cell)
  claim blurrer.is_safe(blurrer.look(known, lens, cell).known, cell)

  step = blurrer.look(known, lens, cell)
  if step.answer is :outside {
    one_counted(blurrer.habitat, cell, other => step.known.possible.has(other))
  }
}

proof fn look_is_shared(blurrer: Blurrer, known: Knowledge, lens: Lens, cell: Cell, other: Cell) {
  require blurrer.look(known, lens, cell).known.possible.has(other)
  claim known.possible.has(other)
  claim blurrer.look(known, lens, other) == blurrer.look(known, lens, cell)

  if blurrer.look(known, lens, cell).answer is :shown(_) {
    cuts.block_is_shared(blurrer.cutter(known, lens), lens.region, cell, other)
  }
}

proof fn replay_is_safe(blurrer: Blurrer, lenses: [Lens], cell: Cell) {
  require blurrer.habitat.has(cell)
  claim if blurrer.replayed(lenses, cell) is some(known) { blurrer.is_safe(known, cell) }

  last = lenses.last() else return
  rest = lenses[..lenses.size - 1]
  before = blurrer.replayed(rest, cell) else return
  replay_is_safe(blurrer, rest, cell)
  look_is_safe(blurrer, before, last, cell)
}

proof fn replay_is_shared(blurrer: Blurrer, lenses: [Lens], cell: Cell, other: Cell) {
  require blurrer.replayed(lenses, cell) is some(known) and known.possible.has(other)
  require blurrer.replayed(lenses, other) is not none
  claim blurrer.replayed(lenses, other) == blurrer.replayed(lenses, cell)

  last = lenses.last() else return
  rest = lenses[..lenses.size - 1]
  before = blurrer.replayed(rest, cell) else return
  look_is_shared(blurrer, before, last, cell, other)
  replay_is_shared(blurrer, rest, cell, other)
}

proof fn knowledge_only_grows(blurrer: Blurrer, lenses: [Lens], at: Int, cell: Cell) {
  require 0 <= at <= lenses.size
  claim if blurrer.replayed(lenses, cell) is some(now) {
    blurrer.replayed(lenses[..at], cell) is some(then)
      and (now.is_disclosed or not then.is_disclosed)
      and every other: Cell { then.possible.has(other) or not now.possible.has(other) }
  }

  if at == lenses.size { return }
  rest = lenses[..lenses.size - 1]
  knowledge_only_grows(blurrer, rest, at, cell)
}

proof fn replay_follows_answers(
  blurrer: Blurrer,
  granted: [Lens],
  done: Int,
  cell: Cell,
  other: Cell,
) {
  require granted.all_distinct(lens => lens), blurrer.habitat.has(other), 0 <= done <= granted.size
  require every lens in granted {
    blurrer.answer(granted, lens, other) returns _
      and blurrer.answer(granted, lens, cell) returns _
      and blurrer.answer(granted, lens, other) == blurrer.answer(granted, lens, cell)
  }

  claim if blurrer.replayed(granted[..done], cell) is some(known) { known.possible.has(other) }

  if done == 0 { return }
  replay_follows_answers(blurrer, granted, done - 1, cell, other)
}

proof fn replay_stays_silent(blurrer: Blurrer, granted: [Lens], done: Int, cell: Cell) {
  require granted.all_distinct(lens => lens), 0 <= done <= granted.size
  require every lens in granted {
    blurrer.answer(granted, lens, cell) returns _
      and blurrer.answer(granted, lens, cell) is not :shown(_)
  }

  claim if blurrer.replayed(granted[..done], cell) is some(known) { not known.is_disclosed }

  if done == 0 { return }
  replay_stays_silent(blurrer, granted, done - 1, cell)
}
