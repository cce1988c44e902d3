// The warnings that the server works out, for many cells together. The claims say that each cell
// gets what warning_model.stet gives it alone, and that file explains the method.
//
// Each minimum keeps its own groups, as in blur_many.stet. One may leave a ragged zone whole while
// the other cuts it into thousands of blocks, and that zone mustn't be copied or counted for each.
part of blur

// The same as `clearances`, for a grant that has warnings.
pub fn Blurrer.warned_clearances(
  self,
  larger: Minimum,
  granted: [Lens],
  lens: Lens,
  cells: [Cell],
) -> Map<Cell, Clearance?> {
  claim every cell, together in result {
    if @warned_clearance(larger, granted, lens, cell) returns alone { together == alone }
  }

  var crowd = Crowd {
    usual: @one_group(cells),
    strict: @one_group(cells),
    members: cells.map(cell => Member { cell }),
  }

  lenses = earlier(granted, lens)
  for done, before in lenses {
    invariant @has_watched(larger, lenses[..done], crowd)

    crowd = @watch_all(larger, crowd, before, proof_only(lenses[..done]))
  }

  var found = Map<Cell, Clearance?>()
  for member in @watch_all(larger, crowd, lens, proof_only(lenses)).members {
    found[member.cell] = member.clearance
  }

  found
}

// `clearance` is the latest lens's, and `told` is as in an Outlook.
data Member { cell: Cell, clearance: Clearance? = none, told: Area? = none }

// How things stand for many cells once a lens has looked.
data Crowd { usual: List<Group>, strict: List<Group>, members: List<Member> }

// Looks through one more lens, after these others.
fn Blurrer.watch_all(
  self,
  larger: Minimum,
  before: Crowd,
  lens: Lens,
  others: ProofOnly<[Lens]>,
) -> Crowd {
  proved require @has_watched(larger, others, before)
  claim @has_watched(larger, others + [lens], result)

  usual = @divide_all(before.usual, lens)
  strict = @with_minimum(larger).divide_all(before.strict, lens)
  (usual_places, strict_places) = (places_in(usual, lens.region), places_in(strict, lens.region))
  var comparer = Comparer { blurrer: self, crowd: before }, members = List<Member>()
  for Member { cell, told, .. } in before.members {
    // Each member so far is as it would be alone.
    invariant every member in members { @is_watched(larger, others + [lens], member) }

    clearance = if lens.region.has(cell) {
      fine = usual[usual_places.get(cell) else panic("each cell is in a group")]
      wide = strict[strict_places.get(cell) else panic("each cell is in a group")]
      comparer.clear(
        fine,
        wide,
        lens,
        told,
        proof_only((larger, cell, @watched(larger, others, cell))),
      )
    } else {
      none
    }

    member = Member { cell, clearance, told: narrowest(told, clearance?.warning) }
    prove @is_watched(larger, others + [lens], member)
    members.push(member)
  }

  Crowd { usual, strict, members }
}

// Compares what the two minimums had as possible before a lens. Many cells ask it the same thing.
type Comparer {
  blurrer: Blurrer,
  crowd: read Crowd,
  found: Map<(Int, Int, Area), Bool> = Map(),  // by the places of a usual group and a strict one
}
  claim every (usual, strict, area), is_same in @found {
    is_same == @crowd.agrees_in(@blurrer.habitat, usual, strict, area)
  }

// The clearance of a cell that the lens has put in these two groups. `alone` has the larger
// minimum, the cell and its outlook before the lens.
fn Comparer.clear(
  edit self,
  usual: Group,
  strict: Group,
  lens: Lens,
  told: Area?,
  alone: ProofOnly<(Minimum, Cell, Outlook?)>,
) -> Clearance? {
  proved require if alone is (larger, cell, some(before)) {
    before.told == told
      and @crowd.usual.get(usual.parent)?.step == before.usual
      and @crowd.strict.get(strict.parent)?.step == before.strict
      and @blurrer.leads_to(before.usual.known, lens, cell, usual)
      and @blurrer.with_minimum(larger).leads_to(before.strict.known, lens, cell, strict)
  }

  claim identical(@blurrer, old @blurrer) and identical(@crowd, old @crowd)
  claim if alone is (larger, cell, some(before))
      and @blurrer.watch(larger, before, lens, cell) returns after {
    @blurrer.is_cleared(after, result)
  }

  :shown(area) = usual.step.answer else return none
  if strict.step.answer is not :shown(_) { return Clearance { area, must_wait: true } }
  if @is_in_step(usual, usual.trail.size - 1, strict, strict.trail.size - 1) {
    return Clearance { area, must_wait: false, warning: area }
  }

  at = cuts.fork_in(usual.trail, strict.trail)
  proof if alone is (larger, cell, some(before)) {
    cuts.trails_part_at_fork(
      @blurrer.cutter(before.usual.known, lens),
      @blurrer.with_minimum(larger).cutter(before.strict.known, lens),
      usual.trail,
      strict.trail,
      lens.region,
      cell,
      at,
    )
  }

  fork = if @is_in_step(usual, at, strict, at) { some(usual.trail[at].area) } else { none }
  Clearance { area, must_wait: true, warning: narrowest(fork, carried_over(told, lens)) }
}

// Whether these stages of the groups' trails are the same area, with the same possible cells.
fn Comparer.is_in_step(edit self, usual: Group, fine: Int, strict: Group, wide: Int) -> Bool {
  claim identical(@blurrer, old @blurrer) and identical(@crowd, old @crowd)
  claim if @crowd.usual[usual.parent].counts(@blurrer.habitat, usual.trail[fine])
      and @crowd.strict[strict.parent].counts(@blurrer.habitat, strict.trail[wide]) {
    area = usual.trail[fine].area
    result
      == (area == strict.trail[wide].area
        and @crowd.agrees_in(@blurrer.habitat, usual.parent, strict.parent, area))
  }

  area = usual.trail[fine].area
  first = @crowd.usual[usual.parent].step.known.possible
  second = @crowd.strict[strict.parent].step.known.possible

  // The counts settle most, without a look at either zone.
  if usual.trail[fine] != strict.trail[wide] { return false }
  key = (usual.parent, strict.parent, area)
  if @found.get(key) is some(is_same) { return is_same }
  is_same = @blurrer.habitat.is_same_in(first.within(area), second.within(area))
  @found[key] = is_same
  is_same
}

spec fn Group.counts(self, habitat: Habitat, stage: Stage) -> Bool {
  stage.count
    == habitat.cells_where(cell => @step.known.possible.has(cell) and stage.area.has(cell))
}

spec fn Crowd.agrees_in(self, habitat: Habitat, usual: Int, strict: Int, area: Area) -> Bool {
  0 <= usual < @usual.size and 0 <= strict < @strict.size and every cell: Cell {
    if habitat.has(cell) and area.has(cell) {
      @usual[usual].step.known.possible.has(cell) == @strict[strict].step.known.possible.has(cell)
    }
  }
}

// The crowd is as each of its cells would be after these lenses, if it were alone.
spec fn Blurrer.has_watched(self, larger: Minimum, lenses: [Lens], crowd: Crowd) -> Bool {
  (every group in crowd.usual {
    every cell in group.cells {
      if @watched(larger, lenses, cell) is some(outlook) { outlook.usual == group.step }
    }
  })
    and (every group in crowd.strict {
      every cell in group.cells {
        if @watched(larger, lenses, cell) is some(outlook) { outlook.strict == group.step }
      }
    })
    and every member in crowd.members { @is_watched(larger, lenses, member) }
}

spec fn Blurrer.is_watched(self, larger: Minimum, lenses: [Lens], member: Member) -> Bool {
  outlook = @watched(larger, lenses, member.cell) else return true
  member.told == outlook.told and @is_cleared(outlook, member.clearance)
}

spec fn Blurrer.is_cleared(self, outlook: Outlook, clearance: Clearance?) -> Bool {
  :shown(area) = outlook.usual.answer else return clearance is none and outlook.warning is none
  clearance is some(made)
    and made.area == area
    and made.warning == outlook.warning
    and if @agree(outlook.strict, outlook.usual) returns agrees { made.must_wait != agrees }
}
