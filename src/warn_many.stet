// The warnings that the server works out, for many cells together. The claims say that each cell
// gets what warning_model.stet gives it alone, and that file explains the method.
//
// Each minimum keeps its own groups, as in blur_many.stet. One may leave a ragged zone whole while
// the other cuts it into thousands of blocks, and that zone mustn't be copied or counted for each.
part of blur

// The same as `clearances`, for a grant that has warnings.
pub fn Blurrer.warned_clearances(
  self,
  larger: Minimum,
  granted: [Lens],
  lens: Lens,
  cells: [Cell],
) -> Map<Cell, Clearance?> {
  claim every cell, together in result {
    if @warned_clearance(larger, granted, lens, cell) returns alone { together == alone }
  }

  var grouped = GroupedCells {
    usual: @one_group(cells),
    strict: @one_group(cells),
    outcomes: cells.map(cell => CellOutcome { cell }),
  }

  lenses = earlier(granted, lens)
  for done, looked in lenses {
    invariant @has_watched(larger, lenses[..done], grouped)

    grouped = @watch_all(larger, grouped, looked, proof_only(lenses[..done]))
  }

  var found = Map<Cell, Clearance?>()
  for outcome in @watch_all(larger, grouped, lens, proof_only(lenses)).outcomes {
    found[outcome.cell] = outcome.clearance
  }

  found
}

// A cell, its clearance under the latest lens, and where all of its warnings so far overlap.
data CellOutcome { cell: Cell, clearance: Clearance? = none, told: Area? = none }

// How things stand for many cells once a lens has looked. They're grouped once under the usual
// minimum, and once under the larger one, which is called strict.
data GroupedCells { usual: List<Group>, strict: List<Group>, outcomes: List<CellOutcome> }

// Looks through one more lens. `others` are those before it, which only proofs need.
fn Blurrer.watch_all(
  self,
  larger: Minimum,
  before: GroupedCells,
  lens: Lens,
  others: ProofOnly<[Lens]>,
) -> GroupedCells {
  proved require @has_watched(larger, others, before)
  claim @has_watched(larger, others + [lens], result)

  usual = @divide_all(before.usual, lens)
  strict = @with_minimum(larger).divide_all(before.strict, lens)
  (usual_places, strict_places) = (places_in(usual, lens.region), places_in(strict, lens.region))
  var comparer = ZoneComparer { blurrer: self, before }, outcomes = List<CellOutcome>()
  for CellOutcome { cell, told, .. } in before.outcomes {
    // Each outcome so far is as it would be alone.
    invariant every outcome in outcomes { @is_watched(larger, others + [lens], outcome) }

    clearance = if lens.region.has(cell) {
      usual_group = usual[usual_places.get(cell) else panic("each cell is in a group")]
      strict_group = strict[strict_places.get(cell) else panic("each cell is in a group")]
      comparer.clear(
        usual_group,
        strict_group,
        lens,
        told,
        proof_only(ModelCell { cell, larger, outlook: @watched(larger, others, cell) }),
      )
    } else {
      none
    }

    outcome = CellOutcome { cell, clearance, told: narrowest(told, clearance?.warning) }
    prove @is_watched(larger, others + [lens], outcome)
    outcomes.push(outcome)
  }

  GroupedCells { usual, strict, outcomes }
}

// Compares what the two minimums had as possible before a lens. Many cells ask it the same thing.
type ZoneComparer {
  blurrer: Blurrer,
  before: read GroupedCells,
  // Whether a usual group and a strict one, given by their places, have the same cells in an area.
  compared: Map<(Int, Int, Area), Bool> = Map(),
}
  claim every (usual, strict, area), is_same in @compared {
    is_same == @before.agrees_in(@blurrer.habitat, usual, strict, area)
  }

// For proofs only: a cell, and how the model has it before the lens, under this larger minimum.
spec data ModelCell { cell: Cell, larger: Minimum, outlook: Outlook? }

// The clearance of a cell that the lens has put in these two groups.
fn ZoneComparer.clear(
  edit self,
  usual: Group,
  strict: Group,
  lens: Lens,
  told: Area?,
  model: ProofOnly<ModelCell>,
) -> Clearance? {
  proved require if model is ModelCell { cell, larger, outlook: some(alone) } {
    alone.told == told
      and @before.usual.get(usual.parent)?.step == alone.usual
      and @before.strict.get(strict.parent)?.step == alone.strict
      and @blurrer.leads_to(alone.usual.known, lens, cell, usual)
      and @blurrer.with_minimum(larger).leads_to(alone.strict.known, lens, cell, strict)
  }

  claim identical(@blurrer, old @blurrer) and identical(@before, old @before)
  claim if model is ModelCell { cell, larger, outlook: some(alone) }
      and @blurrer.watch(larger, alone, lens, cell) returns after {
    @blurrer.is_cleared(after, result)
  }

  :shown(area) = usual.step.answer else return none
  if strict.step.answer is not :shown(_) { return Clearance { area, must_wait: true } }
  if @is_in_step(usual, usual.trail.size - 1, strict, strict.trail.size - 1) {
    return Clearance { area, must_wait: false, warning: area }
  }

  at = cuts.fork_in(usual.trail, strict.trail)
  proof if model is ModelCell { cell, larger, outlook: some(alone) } {
    cuts.trails_part_at_fork(
      @blurrer.cutter(alone.usual.known, lens),
      @blurrer.with_minimum(larger).cutter(alone.strict.known, lens),
      usual.trail,
      strict.trail,
      lens.region,
      cell,
      at,
    )
  }

  fork = if @is_in_step(usual, at, strict, at) { some(usual.trail[at].area) } else { none }
  Clearance { area, must_wait: true, warning: narrowest(fork, carried_over(told, lens)) }
}

// Whether the stages at these places in the groups' trails are the same area, with the same
// possible cells.
fn ZoneComparer.is_in_step(
  edit self,
  usual: Group,
  usual_at: Int,
  strict: Group,
  strict_at: Int,
) -> Bool {
  claim identical(@blurrer, old @blurrer) and identical(@before, old @before)
  claim if @before.usual[usual.parent].counts(@blurrer.habitat, usual.trail[usual_at])
      and @before.strict[strict.parent].counts(@blurrer.habitat, strict.trail[strict_at]) {
    area = usual.trail[usual_at].area
    result
      == (area == strict.trail[strict_at].area
        and @before.agrees_in(@blurrer.habitat, usual.parent, strict.parent, area))
  }

  area = usual.trail[usual_at].area
  usual_zone = @before.usual[usual.parent].step.known.possible
  strict_zone = @before.strict[strict.parent].step.known.possible

  // The counts settle most, without a look at either zone.
  if usual.trail[usual_at] != strict.trail[strict_at] { return false }
  key = (usual.parent, strict.parent, area)
  if @compared.get(key) is some(is_same) { return is_same }
  is_same = @blurrer.habitat.is_same_in(usual_zone.within(area), strict_zone.within(area))
  @compared[key] = is_same
  is_same
}

spec fn Group.counts(self, habitat: Habitat, stage: Stage) -> Bool {
  stage.count
    == habitat.cells_where(cell => @step.known.possible.has(cell) and stage.area.has(cell))
}

spec fn GroupedCells.agrees_in(
  self,
  habitat: Habitat,
  usual: Int,
  strict: Int,
  area: Area,
) -> Bool {
  0 <= usual < @usual.size and 0 <= strict < @strict.size and every cell: Cell {
    if habitat.has(cell) and area.has(cell) {
      @usual[usual].step.known.possible.has(cell) == @strict[strict].step.known.possible.has(cell)
    }
  }
}

// Each of the cells is as it would be after these lenses, if it were alone.
spec fn Blurrer.has_watched(self, larger: Minimum, lenses: [Lens], grouped: GroupedCells) -> Bool {
  (every group in grouped.usual {
    every cell in group.cells {
      if @watched(larger, lenses, cell) is some(outlook) { outlook.usual == group.step }
    }
  })
    and (every group in grouped.strict {
      every cell in group.cells {
        if @watched(larger, lenses, cell) is some(outlook) { outlook.strict == group.step }
      }
    })
    and every outcome in grouped.outcomes { @is_watched(larger, lenses, outcome) }
}

spec fn Blurrer.is_watched(self, larger: Minimum, lenses: [Lens], outcome: CellOutcome) -> Bool {
  outlook = @watched(larger, lenses, outcome.cell) else return true
  outcome.told == outlook.told and @is_cleared(outlook, outcome.clearance)
}

spec fn Blurrer.is_cleared(self, outlook: Outlook, clearance: Clearance?) -> Bool {
  :shown(area) = outlook.usual.answer else return clearance is none and outlook.warning is none
  clearance is some(made)
    and made.area == area
    and made.warning == outlook.warning
    and if @agree(outlook.strict, outlook.usual) returns agrees { made.must_wait != agrees }
}
