// The model of the blur, which takes one cell through each lens in turn. The server never runs it.
// Proofs and tests compare blur_many.stet with it, so keep the two separate.
part of blur

// What a lens shows of a cell, after the lenses that were granted before it.
pub fn Blurrer.answer(self, granted: [Lens], lens: Lens, cell: Cell) -> Answer {
  claim if result is :shown(area) {
    area.has(cell) and cuts.follows_grid(area, lens.region, lens.grid)
  }

  // Nothing is coarsened or left out without cause.
  claim if result is :shown(area) and @habitat.has(cell) {
    @cutter(@known_before(granted, lens, cell), lens).is_finest(area)
  }

  claim if result is :outside { not lens.region.has(cell) }
  claim if result is :withheld(danger) {
    @is_real(danger, @known_before(granted, lens, cell), lens.region)
  }

  @step(granted, lens, cell).answer
}

fn Blurrer.step(self, granted: [Lens], lens: Lens, cell: Cell) -> Step {
  @look(@known_before(granted, lens, cell), lens, cell)
}

pub fn Blurrer.known_before(self, granted: [Lens], lens: Lens, cell: Cell) -> Knowledge {
  @knowledge(earlier(granted, lens), cell)
}

// What's known after looking through each of these lenses in turn.
pub fn Blurrer.knowledge(self, lenses: [Lens], cell: Cell) -> Knowledge {
  claim @replayed(lenses, cell) == some(result)
  claim if @habitat.has(cell) { result.possible.has(cell) }

  var known = @ignorance()
  for done, lens in lenses {
    invariant @replayed(lenses[..done], cell) == some(known)

    known = @look(known, lens, cell).known
  }

  known
}

// Looks through one more lens.
fn Blurrer.look(self, take known: Knowledge, lens: Lens, cell: Cell) -> Step {
  // This is the same for every possible cell, so withholding tells nothing.
  if @danger(known, lens.region) is some(danger) {
    return Step { answer: :withheld(danger), known }
  }

  if not lens.region.has(cell) { return known.leave_out(lens.region) }
  known.show(@cutter(known, lens).block(lens.region, cell))
}

// Whether a larger minimum would give the same answer, and leave the same cells possible.
//
// It isn't enough to count the cells that are left. If one block were shown at once and a small
// one beside it were held back, a sighting that's known to be in one of them would be exposed by
// its lateness.
pub fn Blurrer.also_meets(self, larger: Minimum, granted: [Lens], lens: Lens, cell: Cell) -> Bool {
  // delay_laws.stet says why that's safe. This says that no other cause delays a record.
  claim result
    or @with_minimum(larger).answer(granted, lens, cell) != @answer(granted, lens, cell)
    or any other: Cell {
      @habitat.has(other)
        and @with_minimum(larger).step(granted, lens, cell).known.possible.has(other)
          != @step(granted, lens, cell).known.possible.has(other)
    }

  usual = @step(granted, lens, cell)
  @agree(@with_minimum(larger).step(granted, lens, cell), usual)
}

// What `clearances` gives for one cell.
pub fn Blurrer.clearance(
  self,
  larger: Minimum,
  granted: [Lens],
  lens: Lens,
  cell: Cell,
) -> Clearance? {
  must_wait = not @also_meets(larger, granted, lens, cell)
  if @answer(granted, lens, cell) is :shown(area) { Clearance { area, must_wait } } else { none }
}

pub spec fn Blurrer.leaves_in_square(
  self,
  granted: [Lens],
  lens: Lens,
  cell: Cell,
  left: Int,
) -> Bool {
  if @known_before(granted, lens, cell) returns known {
    left == @cutter(known, lens).cells_in(cuts.square_around(cell, lens.grid).overlap(lens.region))
  }
}
