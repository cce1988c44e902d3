// Decides what each of an organization's grants shows of the sightings in one cell, given all that
// its earlier grants have told it. A grant tells by silence too: a sighting that it leaves out may
// be known to lie beyond its border.
//
// Nothing here depends on a sighting's date, or on other sightings. So many sightings at one den
// tell no more than one does.
//
// The blur is written twice, and this file has the terms and small rules that both versions use.
// - blur_model.stet and warning_model.stet take one cell at a time. They're the plainest account of
//   the blur, and the laws are proved of them, but the server never runs them.
// - blur_many.stet and warn_many.stet take many cells at once. The server runs those, and they're
//   proved to give what the model does.
part blur_laws, blur_many, blur_model, delay_laws, warn_many, warning_laws, warning_model

import ./cuts { Cutter, GridSize, Minimum, Stage }
import ./geometry { Area, Cell, Zone }
import ./habitat { none_counted, one_counted, Habitat }

// The terms of a grant that say where, and how finely, it looks.
pub data Lens { region: Area, grid: GridSize }

pub type Answer = shown(Area) | outside | withheld(Danger)

// Each case has the number of cells that would be left.
pub type Danger =
  | few_inside(Int)   // Too few of the possible cells are in the region.
  | few_outside(Int)  // Too few are beyond it, so a sighting there would be exposed by its absence.

// What an organization can work out about where a sighting is.
pub data Knowledge {
  possible: Zone,      // Each habitat cell in here would have had the same answers.
  is_disclosed: Bool,  // whether any answer has shown an area
}

// One more lens's answer, and what's known after it.
data Step { answer: Answer, known: Knowledge }

// What a lens shows of a cell, and whether a recent sighting there has to wait for it. Under a
// grant with warnings, it also has the area that such a sighting is warned of with.
pub data Clearance { area: Area, must_wait: Bool, warning: Area? = none }

pub data Blurrer { habitat: read Habitat, minimum: Minimum }

// The danger's count is the true one, and it's too small.
pub spec fn Blurrer.is_real(self, danger: Danger, known: Knowledge, region: Area) -> Bool {
  match danger {
    :few_inside(left) => left < @minimum
      and left == @habitat.cells_where(cell => known.possible.has(cell) and region.has(cell))
    :few_outside(left) => known.is_disclosed
      and 0 < left < @minimum
      and left == @habitat.cells_where(cell => known.possible.has(cell) and not region.has(cell))
  }
}

// Whether the two minimums give the same answer, and leave the same cells possible.
fn Blurrer.agree(self, strict: Step, usual: Step) -> Bool {
  strict.answer == usual.answer and @habitat.is_same_in(strict.known.possible, usual.known.possible)
}

pub fn Blurrer.with_minimum(self, minimum: Minimum) -> Blurrer {
  Blurrer { habitat: @habitat, minimum }
}

// `granted` has the lenses of all the organization's grants, from the oldest. Only those before the
// lens's first use count, so a renewed grant repeats its answers.
fn earlier(granted: [Lens], lens: Lens) -> [Lens] {
  granted[..granted.find(lens) else granted.size]
}

fn Blurrer.ignorance(self) -> Knowledge {
  Knowledge { possible: Zone(@habitat.extent()), is_disclosed: false }
}

fn Knowledge.show(self, block: Area) -> Step {
  Step {
    answer: :shown(block),
    known: Knowledge { possible: @possible.within(block), is_disclosed: true },
  }
}

fn Knowledge.leave_out(self, region: Area) -> Step {
  Step { answer: :outside, known: Knowledge { ..self, possible: @possible.without(region) } }
}

// Says why the region's border can't be allowed to divide the possible cells, if it can't.
fn Blurrer.danger(self, known: Knowledge, region: Area) -> Danger? {
  claim if result is some(danger) { @is_real(danger, known, region) }

  inside = @habitat.count_within(known.possible, region)
  if inside < @minimum { return :few_inside(inside) }

  // Nobody misses a sighting that they've never been shown.
  if not known.is_disclosed { return none }
  outside = @habitat.count_in(known.possible.without(region))
  if 0 < outside < @minimum { :few_outside(outside) } else { none }
}

pub fn Blurrer.cutter(self, known: Knowledge, lens: Lens) -> Cutter {
  Cutter { habitat: @habitat, zone: known.possible, grid: lens.grid, minimum: @minimum }
}

// Repeating the earlier warnings tells nothing new, unless the region's border cuts them.
fn carried_over(told: Area?, lens: Lens) -> Area? {
  area = try told
  if not area.is_within(lens.region) { return none }
  cuts.grown(area, lens.grid).overlap(lens.region)
}

fn narrowest(first: Area?, second: Area?) -> Area? {
  if first is some(one) and second is some(other) { one.overlap(other) } else { first else second }
}
