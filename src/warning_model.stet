// The model of warnings, which finds the area that a recent sighting in one cell is warned of with.
// The server never runs it. Proofs and tests compare warn_many.stet with it, so keep them separate.
//
// Fetches go on as if there were no warnings, so a warning has to stay safe beside whatever they
// give or leave out, under any later grant. Cutting by the larger minimum alone wouldn't do: its
// lines may cross the usual blocks, and leave slivers of those once the delay has ended. So a
// warning only tells two cells apart if the usual minimum and the larger one both do.
//
// Careful: the warnings of grants that are already made depend on these choices, so they mustn't
// change.
part of blur

// How things stand for a cell once a lens has looked, under each minimum.
data Outlook {
  usual: Step,
  strict: Step,
  warning: Area? = none,  // what that lens warns of
  told: Area? = none,     // where all the warnings so far overlap, if there have been any
}

// The area of a lens's warning for a recent sighting in this cell. Each earlier lens counts as
// having warned too, since a renewal could turn its warnings on.
pub fn Blurrer.warning(self, larger: Minimum, granted: [Lens], lens: Lens, cell: Cell) -> Area? {
  @watch(larger, @outlook(larger, earlier(granted, lens), cell), lens, cell).warning
}

// What `warned_clearances` gives for one cell.
pub fn Blurrer.warned_clearance(
  self,
  larger: Minimum,
  granted: [Lens],
  lens: Lens,
  cell: Cell,
) -> Clearance? {
  warning = @warning(larger, granted, lens, cell)
  Clearance { ..try @clearance(larger, granted, lens, cell), warning }
}

fn Blurrer.outlook(self, larger: Minimum, lenses: [Lens], cell: Cell) -> Outlook {
  claim @watched(larger, lenses, cell) == some(result)
  claim @replayed(lenses, cell) == some(result.usual.known)
  claim @with_minimum(larger).replayed(lenses, cell) == some(result.strict.known)

  var outlook = @first_outlook()
  for done, lens in lenses {
    invariant @watched(larger, lenses[..done], cell) == some(outlook)
    invariant @replayed(lenses[..done], cell) == some(outlook.usual.known)
    invariant @with_minimum(larger).replayed(lenses[..done], cell) == some(outlook.strict.known)

    outlook = @watch(larger, outlook, lens, cell)
  }

  outlook
}

fn Blurrer.first_outlook(self) -> Outlook {
  start = Step { answer: :outside, known: @ignorance() }
  Outlook { usual: start, strict: start }
}

// Looks through one more lens.
fn Blurrer.watch(self, larger: Minimum, before: Outlook, lens: Lens, cell: Cell) -> Outlook {
  usual = @look(copy before.usual.known, lens, cell)
  strict = @with_minimum(larger).look(copy before.strict.known, lens, cell)
  if usual.answer is not :shown(_) or strict.answer is not :shown(_) {
    return before.next(usual, strict, none)
  }

  strict_cutter = @with_minimum(larger).cutter(before.strict.known, lens)
  fork = @cutter(before.usual.known, lens).fork(strict_cutter, lens.region, cell)
  @warn(before, usual, strict, @wider_area(before, lens, fork))
}

// A record that isn't delayed is warned of with its own area, and one that is with the wider one.
fn Blurrer.warn(
  self,
  before: Outlook,
  take usual: Step,
  take strict: Step,
  wider: Area?,
) -> Outlook {
  warning = if usual.answer is :shown(area) and @agree(strict, usual) { some(area) } else { wider }
  before.next(usual, strict, warning)
}

fn Outlook.next(self, take usual: Step, take strict: Step, warning: Area?) -> Outlook {
  Outlook { usual, strict, warning, told: narrowest(@told, warning) }
}

// There are two safe ways to place a delayed record. `fork` is where the cuts for the two minimums
// part ways.
fn Blurrer.wider_area(self, before: Outlook, lens: Lens, fork: Area) -> Area? {
  narrowest(@if_in_step(before, fork), carried_over(before.told, lens))
}

// Both minimums set the fork apart, but only from the cells that each still had as possible.
fn Blurrer.if_in_step(self, before: Outlook, fork: Area) -> Area? {
  (usual, strict) = (before.usual.known.possible, before.strict.known.possible)
  if @habitat.is_same_in(usual.within(fork), strict.within(fork)) { fork } else { none }
}
