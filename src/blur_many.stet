// The blur that the server runs, for many cells together. Those that have had the same answers so
// far share the work of the next lens, which is far quicker than going through every lens for each
// cell. The claims say that each cell gets what blur_model.stet gives it alone.
part of blur

// Each cell has none if the lens withholds it or leaves it out.
pub fn Blurrer.clearances(
  self,
  larger: Minimum,
  granted: [Lens],
  lens: Lens,
  cells: [Cell],
) -> Map<Cell, Clearance?> {
  claim every cell, together in result {
    if @clearance(larger, granted, lens, cell) returns alone { together == alone }
  }

  strict = @with_minimum(larger).groups(granted, lens, cells)
  places = places_in(strict, lens.region)
  var found = Map<Cell, Clearance?>()
  for usual in @groups(granted, lens, cells) {
    invariant every done, together in found {
      if @clearance(larger, granted, lens, done) returns alone { together == alone }
    }

    // Comparing two ragged zones is slow, so it's done once for each pair of groups.
    var compared = Map<Int, Clearance?>()
    for cell in usual.cells {
      invariant every done, together in found {
        if @clearance(larger, granted, lens, done) returns alone { together == alone }
      }

      invariant every place, made in compared {
        0 <= place < strict.size and made == @compare(strict[place].step, usual.step)
      }

      if not lens.region.has(cell) {
        found[cell] = none
        continue
      }

      at = places.get(cell) else panic("each cell is in a group")
      if not compared.has(at) { compared[at] = @compare(strict[at].step, usual.step) }
      found[cell] = compared[at]
    }
  }

  found
}

fn Blurrer.compare(self, strict: Step, usual: Step) -> Clearance? {
  :shown(area) = usual.answer else return none
  Clearance { area, must_wait: not @agree(strict, usual) }
}

// A lens's answer, and how many cells the earlier ones left possible in that square of its grid.
pub data Inspection { answer: Answer, left_in_square: Int }

pub fn Blurrer.inspect(self, granted: [Lens], lens: Lens, cells: [Cell]) -> Map<Cell, Inspection> {
  claim every cell, found in result {
    (if @answer(granted, lens, cell) returns alone { found.answer == alone })
      and @leaves_in_square(granted, lens, cell, found.left_in_square)
  }

  var inspections = Map<Cell, Inspection>()
  before = @groups_after(earlier(granted, lens), cells)
  for group in @divide_all(before, lens) {
    for cell in group.cells {
      square = cuts.square_around(cell, lens.grid).overlap(lens.region)
      left_in_square = @habitat.count_within(before[group.parent].step.known.possible, square)
      inspections[cell] = Inspection { answer: group.step.answer, left_in_square }
    }
  }

  inspections
}

data Group {
  step: Step,
  cells: List<Cell>,
  parent: Int = 0,          // the place of the group that they were in before the lens
  trail: List<Stage> = [],  // the way to their block, if they're shown
}

// Leaves out the cells that are beyond the region.
fn places_in(groups: [Group], region: Area) -> Map<Cell, Int> {
  claim every cell, at in result { 0 <= at < groups.size and groups[at].cells.has(cell) }

  var places = Map<Cell, Int>()
  for at, group in groups {
    for cell in group.cells {
      if region.has(cell) { places[cell] = at }
    }
  }

  places
}

// Sorts cells by what a lens shows of them, and by what's then known.
fn Blurrer.groups(self, granted: [Lens], lens: Lens, cells: [Cell]) -> List<Group> {
  claim every group in result {
    every cell in group.cells {
      if @step(granted, lens, cell) returns step { step == group.step }
    }
  }

  @divide_all(@groups_after(earlier(granted, lens), cells), lens)
}

// Sorts cells by what's known after these lenses.
fn Blurrer.groups_after(self, lenses: [Lens], cells: [Cell]) -> List<Group> {
  claim every group in result {
    every cell in group.cells {
      if @replayed(lenses, cell) is some(known) { known == group.step.known }
    }
  }

  var groups = @one_group(cells)
  for before in lenses { groups = @divide_all(groups, before) }

  groups
}

fn Blurrer.one_group(self, cells: [Cell]) -> List<Group> {
  [Group { step: Step { answer: :outside, known: @ignorance() }, cells }]
}

fn Blurrer.divide_all(self, groups: [Group], lens: Lens) -> List<Group> {
  claim every part in result {
    0 <= part.parent < groups.size and every cell in part.cells {
      groups[part.parent].cells.has(cell)
        and @leads_to(groups[part.parent].step.known, lens, cell, part)
    }
  }

  var parts = List<Group>()
  for at, group in groups {
    parts.append(@divide(group.step.known, lens, group.cells, at))
  }

  parts
}

// Looks through one more lens, at cells of which the same is known.
fn Blurrer.divide(self, known: Knowledge, lens: Lens, cells: [Cell], parent: Int) -> List<Group> {
  claim every part in result {
    part.parent == parent
      and every cell in part.cells { cells.has(cell) and @leads_to(known, lens, cell, part) }
  }

  if @danger(known, lens.region) is some(danger) {
    return [Group { step: Step { answer: :withheld(danger), known }, cells, parent }]
  }

  inside = cells.filter(cell => lens.region.has(cell))
  var parts = List<Group>()
  for block in take @cutter(known, lens).blocks(lens.region, inside) {
    parts.push(Group {
      step: known.show(block.area),
      cells: block.cells,
      parent,
      trail: block.trail,
    })
  }

  outside = cells.filter(cell => not lens.region.has(cell))
  if not outside.is_empty() {
    parts.push(Group { step: known.leave_out(lens.region), cells: outside, parent })
  }

  parts
}

// Looking at the cell alone gives the group's step, by way of its trail.
spec fn Blurrer.leads_to(self, known: Knowledge, lens: Lens, cell: Cell, group: Group) -> Bool {
  (if @look(known, lens, cell) returns step { step == group.step })
    and if group.step.answer is :shown(_) {
      @cutter(known, lens).is_trail(group.trail, lens.region, cell)
    }
}
