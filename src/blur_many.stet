// Blurs many cells together. Those that have had the same answers so far share the work of the next
// lens, which is far quicker than going through every lens for each cell.
part of blur

// What a lens shows of a cell, and whether a recent sighting there has to wait for it. Under a
// grant with warnings, it also has the area that such a sighting is warned of with.
pub data Clearance { area: Area, must_wait: Bool, warning: Area? = none }

// Each cell has none if the lens withholds it or leaves it out.
pub fn Blurrer.clearances(
  self,
  larger: Minimum,
  granted: [Lens],
  lens: Lens,
  cells: [Cell],
) -> Map<Cell, Clearance?> {
  claim every cell, together in result {
    if @clearance(larger, granted, lens, cell) returns alone { together == alone }
  }

  strict = @with_minimum(larger).groups(granted, lens, cells)
  places = places_in(strict)
  var found = Map<Cell, Clearance?>()
  for usual in @groups(granted, lens, cells) {
    invariant every done, together in found {
      if @clearance(larger, granted, lens, done) returns alone { together == alone }
    }

    // Comparing two ragged zones is slow, so it's done once for each pair of groups.
    var compared = Map<Int, Clearance?>()
    for cell in usual.cells {
      invariant every done, together in found {
        if @clearance(larger, granted, lens, done) returns alone { together == alone }
      }

      invariant every place, made in compared {
        0 <= place < strict.size and made == @compare(strict[place].step, usual.step)
      }

      at = places.get(cell) else panic("each cell is in a group")
      if not compared.has(at) { compared[at] = @compare(strict[at].step, usual.step) }
      found[cell] = compared[at]
    }
  }

  found
}

// The same for one cell. It's what `clearances` is proved and tested against.
pub fn Blurrer.clearance(
  self,
  larger: Minimum,
  granted: [Lens],
  lens: Lens,
  cell: Cell,
) -> Clearance? {
  must_wait = not @also_meets(larger, granted, lens, cell)
  if @answer(granted, lens, cell) is :shown(area) { Clearance { area, must_wait } } else { none }
}

fn Blurrer.compare(self, strict: Step, usual: Step) -> Clearance? {
  :shown(area) = usual.answer else return none
  Clearance { area, must_wait: not @agree(strict, usual) }
}

data Group { step: Step, cells: List<Cell> }

fn places_in(groups: [Group]) -> Map<Cell, Int> {
  claim every cell, at in result { 0 <= at < groups.size and groups[at].cells.has(cell) }

  var places = Map<Cell, Int>()
  for at, group in groups {
    for cell in group.cells { places[cell] = at }
  }

  places
}

// Sorts cells by what a lens shows of them, and by what's then known.
fn Blurrer.groups(self, granted: [Lens], lens: Lens, cells: [Cell]) -> List<Group> {
  claim every group in result {
    every cell in group.cells {
      if @step(granted, lens, cell) returns step { step == group.step }
    }
  }

  lenses = earlier(granted, lens)
  var groups: List<Group> = [Group { step: Step { answer: :outside, known: @ignorance() }, cells }]
  for done, before in lenses {
    invariant every group in groups {
      every cell in group.cells {
        if @replayed(lenses[..done], cell) is some(known) { known == group.step.known }
      }
    }

    groups = @divide_all(groups, before)
  }

  @divide_all(groups, lens)
}

fn Blurrer.divide_all(self, groups: [Group], lens: Lens) -> List<Group> {
  claim every part in result {
    every cell in part.cells {
      any group in groups {
        group.cells.has(cell)
          and if @look(group.step.known, lens, cell) returns step { step == part.step }
      }
    }
  }

  var parts = List<Group>()
  for group in groups { parts.append(@divide(group.step.known, lens, group.cells)) }
  parts
}

// Looks through one more lens, at cells of which the same is known.
fn Blurrer.divide(self, known: Knowledge, lens: Lens, cells: [Cell]) -> List<Group> {
  claim every part in result {
    every cell in part.cells {
      cells.has(cell) and if @look(known, lens, cell) returns step { step == part.step }
    }
  }

  if @danger(known, lens.region) is some(danger) {
    return [Group { step: Step { answer: :withheld(danger), known }, cells }]
  }

  inside = cells.filter(cell => lens.region.has(cell))
  blocks = @cutter(known, lens).blocks(lens.region, inside)
  var parts = blocks.map(block => Group { step: known.show(block.area), cells: block.cells })
  outside = cells.filter(cell => not lens.region.has(cell))
  if outside.first() is some(first) {
    parts.push(Group { step: @look(known, lens, first), cells: outside })
  }

  parts
}
