// Finds many cells' clearances and warnings together. As in blur_many.stet, cells that have had the
// same answers so far share the work of the next lens.
part of blur

// The same as `clearances`, for a grant that has warnings.
pub fn Blurrer.warned_clearances(
  self,
  larger: Minimum,
  granted: [Lens],
  lens: Lens,
  cells: [Cell],
) -> Map<Cell, Clearance?> {
  claim every cell, together in result {
    if @warned_clearance(larger, granted, lens, cell) returns alone { together == alone }
  }

  var found = Map<Cell, Clearance?>()
  for party in @watch_all(larger, @parties(larger, earlier(granted, lens), cells), lens) {
    made = @clearance_of(party.outlook)
    for cell in party.cells { found[cell] = made }
  }

  found
}

// The same for one cell. It's what `warned_clearances` is proved and tested against.
pub fn Blurrer.warned_clearance(
  self,
  larger: Minimum,
  granted: [Lens],
  lens: Lens,
  cell: Cell,
) -> Clearance? {
  warning = @warning(larger, granted, lens, cell)
  Clearance { ..try @clearance(larger, granted, lens, cell), warning }
}

fn Blurrer.clearance_of(self, outlook: Outlook) -> Clearance? {
  Clearance { ..try @compare(outlook.strict, outlook.usual), warning: outlook.warning }
}

data Party { outlook: Outlook, cells: List<Cell> }

// Sorts cells by their outlook after these lenses.
fn Blurrer.parties(self, larger: Minimum, lenses: [Lens], cells: [Cell]) -> List<Party> {
  claim every party in result {
    every cell in party.cells {
      if @watched(larger, lenses, cell) is some(outlook) { outlook == party.outlook }
    }
  }

  var parties: List<Party> = [Party { outlook: @first_outlook(), cells }]
  for lens in lenses { parties = @watch_all(larger, parties, lens) }

  parties
}

fn Blurrer.watch_all(self, larger: Minimum, parties: [Party], lens: Lens) -> List<Party> {
  claim every part in result {
    every cell in part.cells {
      any party in parties {
        party.cells.has(cell)
          and if @watch(larger, party.outlook, lens, cell) returns outlook {
            outlook == part.outlook
          }
      }
    }
  }

  var parts = List<Party>()
  for party in parties {
    parts.append(@watch_together(larger, party.outlook, lens, party.cells))
  }

  parts
}

// Looks through one more lens, at cells that have the same outlook.
fn Blurrer.watch_together(
  self,
  larger: Minimum,
  before: Outlook,
  lens: Lens,
  cells: [Cell],
) -> List<Party> {
  claim every part in result {
    every cell in part.cells {
      cells.has(cell)
        and if @watch(larger, before, lens, cell) returns outlook { outlook == part.outlook }
    }
  }

  is_safe = @has_no_danger(larger, before, lens)
  shown = cells.filter(cell => is_safe and lens.region.has(cell))
  rest = cells.filter(cell => not (is_safe and lens.region.has(cell)))
  var parts = List<Party>()
  if not shown.is_empty() { parts.append(@watch_shown(larger, before, lens, shown)) }
  if not rest.is_empty() { parts.append(@watch_rest(larger, before, lens, rest)) }
  parts
}

fn Blurrer.has_no_danger(self, larger: Minimum, before: Outlook, lens: Lens) -> Bool {
  @danger(before.usual.known, lens.region) is none
    and @with_minimum(larger).danger(before.strict.known, lens.region) is none
}

// The lens shows these cells under both minimums. Each cutter goes on from where the two part ways.
fn Blurrer.watch_shown(
  self,
  larger: Minimum,
  before: Outlook,
  lens: Lens,
  cells: [Cell],
) -> List<Party> {
  claim every part in result {
    every cell in part.cells {
      cells.has(cell)
        and if @watch(larger, before, lens, cell) returns outlook and outlook.is_shown() {
          outlook == part.outlook
        }
    }
  }

  fine = @cutter(before.usual.known, lens)
  wide = @with_minimum(larger).cutter(before.strict.known, lens)
  var parts = List<Party>()
  for fork in fine.forks(wide, lens.region, cells) {
    wider = @wider_area(before, lens, fork.area)
    for outer in wide.blocks(fork.area, fork.cells) {
      strict = before.strict.known.show(outer.area)
      for inner in fine.blocks(fork.area, outer.cells) {
        outlook = @warn(before, before.usual.known.show(inner.area), strict, wider)
        parts.push(Party { outlook, cells: inner.cells })
      }
    }
  }

  parts
}

// The lens withholds these cells or leaves them out, under one minimum or both.
fn Blurrer.watch_rest(
  self,
  larger: Minimum,
  before: Outlook,
  lens: Lens,
  cells: [Cell],
) -> List<Party> {
  claim every part in result {
    every cell in part.cells {
      cells.has(cell)
        and if @watch(larger, before, lens, cell) returns outlook and not outlook.is_shown() {
          outlook == part.outlook
        }
    }
  }

  var parts = List<Party>()
  for strict in @with_minimum(larger).divide(before.strict.known, lens, cells) {
    for usual in @divide(before.usual.known, lens, strict.cells) {
      parts.push(Party { outlook: before.next(usual.step, strict.step, none), cells: usual.cells })
    }
  }

  parts
}

spec fn Outlook.is_shown(self) -> Bool {
  @usual.answer is :shown(_) and @strict.answer is :shown(_)
}
