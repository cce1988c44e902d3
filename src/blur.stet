// Decides what each of an organization's grants shows of the sightings in one cell, given all that
// its earlier grants have told it. A grant tells by silence too: a sighting that it leaves out may
// be known to lie beyond its border.
//
// Nothing here depends on a sighting's date, or on other sightings. So many sightings at one den
// tell no more than one does.
part blur_laws, blur_many, blur_warnings, delay_laws, warn_many, warning_laws

import ./cuts { Cutter, GridSize, Minimum, Stage }
import ./geometry { Area, Cell, Zone }
import ./habitat { none_counted, one_counted, Habitat }

// The terms of a grant that say where, and how finely, it looks.
pub data Lens { region: Area, grid: GridSize }

pub type Answer = shown(Area) | outside | withheld(Danger)

// Each case has the number of cells that would be left.
pub type Danger =
  | few_inside(Int)   // Too few of the possible cells are in the region.
  | few_outside(Int)  // Too few are beyond it, so a sighting there would be exposed by its absence.

// What an organization can work out about where a sighting is.
pub data Knowledge {
  possible: Zone,      // Each habitat cell in here would have had the same answers.
  is_disclosed: Bool,  // whether any answer has shown an area
}

data Step { answer: Answer, known: Knowledge }

pub data Blurrer { habitat: read Habitat, minimum: Minimum }

// What a lens shows of a cell. `granted` has the lenses of all the organization's grants, from the
// oldest. Only those before the lens's first use count, so a renewed grant repeats its answers.
pub fn Blurrer.answer(self, granted: [Lens], lens: Lens, cell: Cell) -> Answer {
  claim if result is :shown(area) {
    area.has(cell) and cuts.follows_grid(area, lens.region, lens.grid)
  }

  // Nothing is coarsened or left out without cause.
  claim if result is :shown(area) and @habitat.has(cell) {
    @cutter(@known_before(granted, lens, cell), lens).is_finest(area)
  }

  claim if result is :outside { not lens.region.has(cell) }
  claim if result is :withheld(danger) {
    @is_real(danger, @known_before(granted, lens, cell), lens.region)
  }

  @step(granted, lens, cell).answer
}

// The danger's count is the true one, and it's too small.
pub spec fn Blurrer.is_real(self, danger: Danger, known: Knowledge, region: Area) -> Bool {
  match danger {
    :few_inside(left) => left < @minimum
      and left == @habitat.cells_where(cell => known.possible.has(cell) and region.has(cell))
    :few_outside(left) => known.is_disclosed
      and 0 < left < @minimum
      and left == @habitat.cells_where(cell => known.possible.has(cell) and not region.has(cell))
  }
}

// Whether a larger minimum would give the same answer, and leave the same cells possible.
//
// It isn't enough to count the cells that are left. If one block were shown at once and a small
// one beside it were held back, a sighting that's known to be in one of them would be exposed by
// its lateness.
pub fn Blurrer.also_meets(self, larger: Minimum, granted: [Lens], lens: Lens, cell: Cell) -> Bool {
  // delay_laws.stet says why that's safe. This says that no other cause delays a record.
  claim result
    or @with_minimum(larger).answer(granted, lens, cell) != @answer(granted, lens, cell)
    or any other: Cell {
      @habitat.has(other)
        and @with_minimum(larger).step(granted, lens, cell).known.possible.has(other)
          != @step(granted, lens, cell).known.possible.has(other)
    }

  usual = @step(granted, lens, cell)
  @agree(@with_minimum(larger).step(granted, lens, cell), usual)
}

fn Blurrer.agree(self, strict: Step, usual: Step) -> Bool {
  strict.answer == usual.answer and @habitat.is_same_in(strict.known.possible, usual.known.possible)
}

pub fn Blurrer.with_minimum(self, minimum: Minimum) -> Blurrer {
  Blurrer { habitat: @habitat, minimum }
}

fn Blurrer.step(self, granted: [Lens], lens: Lens, cell: Cell) -> Step {
  @look(@known_before(granted, lens, cell), lens, cell)
}

pub fn Blurrer.known_before(self, granted: [Lens], lens: Lens, cell: Cell) -> Knowledge {
  @knowledge(earlier(granted, lens), cell)
}

fn earlier(granted: [Lens], lens: Lens) -> [Lens] {
  granted[..granted.find(lens) else granted.size]
}

// What's known after looking through each of these lenses in turn.
pub fn Blurrer.knowledge(self, lenses: [Lens], cell: Cell) -> Knowledge {
  claim @replayed(lenses, cell) == some(result)
  claim if @habitat.has(cell) { result.possible.has(cell) }

  var known = @ignorance()
  for done, lens in lenses {
    invariant @replayed(lenses[..done], cell) == some(known)

    known = @look(known, lens, cell).known
  }

  known
}

fn Blurrer.ignorance(self) -> Knowledge {
  Knowledge { possible: Zone(@habitat.extent()), is_disclosed: false }
}

// One more lens's answer, and what's known after it.
fn Blurrer.look(self, take known: Knowledge, lens: Lens, cell: Cell) -> Step {
  // This is the same for every possible cell, so withholding tells nothing.
  if @danger(known, lens.region) is some(danger) {
    return Step { answer: :withheld(danger), known }
  }

  if not lens.region.has(cell) {
    return Step {
      answer: :outside,
      known: Knowledge { ..known, possible: known.possible.without(lens.region) },
    }
  }

  known.show(@cutter(known, lens).block(lens.region, cell))
}

fn Knowledge.show(self, block: Area) -> Step {
  Step {
    answer: :shown(block),
    known: Knowledge { possible: @possible.within(block), is_disclosed: true },
  }
}

// Says why the region's border can't be allowed to divide the possible cells, if it can't.
fn Blurrer.danger(self, known: Knowledge, region: Area) -> Danger? {
  claim if result is some(danger) { @is_real(danger, known, region) }

  inside = @habitat.count_within(known.possible, region)
  if inside < @minimum { return :few_inside(inside) }

  // Nobody misses a sighting that they've never been shown.
  if not known.is_disclosed { return none }
  outside = @habitat.count_in(known.possible.without(region))
  if 0 < outside < @minimum { :few_outside(outside) } else { none }
}

pub fn Blurrer.cutter(self, known: Knowledge, lens: Lens) -> Cutter {
  Cutter { habitat: @habitat, zone: known.possible, grid: lens.grid, minimum: @minimum }
}
