// The model of what one grant does with one sighting. promises.stet is about these functions, but
// the server never runs them. Proofs and tests compare rulings.stet with them, so keep them
// separate.
part of rulings

// Returns none if the grant doesn't cover the sighting.
pub fn Judge.rule_on(self, sighting: Sighting) -> Ruling? {
  claim (result is not none)
    == (@terrain.cell_at(sighting.place) is some(cell)
      and @terms.lens.region.has(cell)
      and @terms.period.first_day <= sighting.date <= @terms.period.last_day)

  // The ruling is the answer that blur_laws.stet is about.
  claim if result is some(ruling) and @terrain.cell_at(sighting.place) is some(cell) {
    (ruling is :off_habitat) == not @terrain.habitat.has(cell) and match ruling {
      :shown(area) | :delayed(area, _) => @answer(cell) == :shown(area)
      :withheld(danger) => @answer(cell) == :withheld(danger)
      :off_habitat => true
    }
  }

  // An area is held back just while the sighting is recent and the larger minimum isn't met.
  claim if result is some(:shown(_) | :delayed(_, _))
      and @terrain.cell_at(sighting.place) is some(cell) {
    (result is some(:delayed(_, _)))
      == (@is_recent(sighting.date) and not @meets_larger_minimum(cell))
  }

  claim if result is some(:delayed(_, until)) {
    until.day_number() == sighting.date.day_number() + @terrain.recent.days
  }

  cell = try @covered_cell(sighting)

  // The cuts only count habitat, so nothing would keep grants from closing in on another cell.
  if not @terrain.habitat.has(cell) { return :off_habitat }
  @ruling(@answer(cell), sighting.date, () => not @meets_larger_minimum(cell))
}

// The area that a fetch should send for the sighting today.
pub fn Judge.shown_area(self, sighting: Sighting) -> Area? {
  if @rule_on(sighting) is some(:shown(area)) { area } else { none }
}

// The area that the grant should warn of it with today.
pub fn Judge.warning_area(self, sighting: Sighting) -> Area? {
  // The warning is the one that warning_laws.stet is about.
  claim if @terrain.cell_at(sighting.place) is some(cell)
      and @terrain.habitat.has(cell)
      and @terms.lens.region.has(cell)
      and @terms.period.first_day <= sighting.date <= @terms.period.last_day
      and @terms.has_warnings
      and @is_recent(sighting.date) {
    result == @warning(cell)
  } else {
    result is none
  }

  if not @terms.has_warnings or not @is_recent(sighting.date) { return none }
  @warning(try @habitat_cell(sighting))
}

// What `clear_all` gives for one sighting. promises.stet proves that it agrees with `rule_on` and
// `warning_area` from then on.
pub fn Judge.clearance(self, sighting: Sighting) -> Clearance? {
  cell = try @habitat_cell(sighting)
  (blurrer, larger) = (@terrain.blurrer(), @terrain.recent.minimum_cells)
  if @terms.has_warnings {
    blurrer.warned_clearance(larger, @granted, @terms.lens, cell)
  } else {
    blurrer.clearance(larger, @granted, @terms.lens, cell)
  }
}

pub fn Judge.answer(self, cell: Cell) -> Answer {
  @terrain.blurrer().answer(@granted, @terms.lens, cell)
}

pub fn Judge.warning(self, cell: Cell) -> Area? {
  @terrain.blurrer().warning(@terrain.recent.minimum_cells, @granted, @terms.lens, cell)
}

pub fn Judge.meets_larger_minimum(self, cell: Cell) -> Bool {
  @terrain.blurrer().also_meets(@terrain.recent.minimum_cells, @granted, @terms.lens, cell)
}

// The finding is what judging the sighting alone would give.
pub spec fn Judge.finds(self, sighting: Sighting, finding: Finding) -> Bool {
  @covered_cell(sighting) == finding.cell
    and @leaves_in_square(finding.cell, finding.left_in_square)
    and if @clearance(sighting) returns _
        and @rule_on(sighting) returns ruling
        and @warning_area(sighting) returns warning {
          ruling == finding.ruling and warning == finding.warning
        }
}

pub spec fn Judge.leaves_in_square(self, cell: Cell, left: Int) -> Bool {
  @terrain.blurrer().leaves_in_square(@granted, @terms.lens, cell, left)
}
