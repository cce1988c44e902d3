// What one grant does with one sighting. Recipients' replies and the steward's review both come
// from here, so they always agree.
import time { Date }
import ./blur { Answer, Clearance, Danger, Inspection, Lens }
import ./calendar
import ./geometry { Area, Cell }
import ./state { Sighting, State, Terms }
import ./survey { Terrain }

pub type Ruling = shown(Area) | delayed(Area, until: Date) | withheld(Danger) | off_habitat

// Other modules can only get one from `Judge.new`, so they can't leave out an earlier grant.
pub type Judge {
  pub readonly terrain: read Terrain,
  pub readonly granted: List<Lens>,
  pub readonly terms: Terms,
  pub readonly today: Date,
}

// The terms are those of one of the organization's grants, or of one that it might be given next.
pub fn Judge.new(state: State, terrain: Terrain, name: Str, terms: Terms, now: Moment) -> Judge {
  from terrain

  Judge { terrain, granted: state.lenses(name), terms, today: calendar.date_at(now) }
}

// All that a fetch tells a recipient of a ruling.
pub fn Judge.shown_area(self, sighting: Sighting) -> Area? {
  if @rule_on(sighting) is some(:shown(area)) { area } else { none }
}

// What the grant's warnings say of the sighting today.
pub fn Judge.warning_area(self, sighting: Sighting) -> Area? {
  // The warning is the one that warning_laws.stet is about.
  claim if @terrain.cell_at(sighting.place) is some(cell)
      and @terrain.habitat.has(cell)
      and @terms.lens.region.has(cell)
      and @terms.period.first_day <= sighting.date <= @terms.period.last_day
      and @terms.has_warnings
      and @is_recent(sighting.date) {
    result == @warning(cell)
  } else {
    result is none
  }

  if not @terms.has_warnings or not @is_recent(sighting.date) { return none }
  @warning(try @habitat_cell(sighting))
}

// Returns the sighting's cell, if the grant's period and region cover it.
pub fn Judge.covered_cell(self, sighting: Sighting) -> Cell? {
  cell = try @terrain.cell_at(sighting.place)
  if @terms.period.has(sighting.date) and @terms.lens.region.has(cell) { cell } else { none }
}

// Returns none if the grant doesn't cover the sighting.
pub fn Judge.rule_on(self, sighting: Sighting) -> Ruling? {
  claim (result is not none)
    == (@terrain.cell_at(sighting.place) is some(cell)
      and @terms.lens.region.has(cell)
      and @terms.period.first_day <= sighting.date <= @terms.period.last_day)

  // The ruling is the answer that blur_laws.stet is about.
  claim if result is some(ruling) and @terrain.cell_at(sighting.place) is some(cell) {
    (ruling is :off_habitat) == not @terrain.habitat.has(cell) and match ruling {
      :shown(area) | :delayed(area, _) => @answer(cell) == :shown(area)
      :withheld(danger) => @answer(cell) == :withheld(danger)
      :off_habitat => true
    }
  }

  // An area is held back just while the sighting is recent and the larger minimum isn't met.
  claim if result is some(:shown(_) | :delayed(_, _))
      and @terrain.cell_at(sighting.place) is some(cell) {
    (result is some(:delayed(_, _)))
      == (@is_recent(sighting.date) and not @meets_larger_minimum(cell))
  }

  claim if result is some(:delayed(_, until)) {
    until.day_number() == sighting.date.day_number() + @terrain.recent.days
  }

  cell = try @covered_cell(sighting)

  // The cuts only count habitat, so nothing would keep grants from closing in on another cell.
  if not @terrain.habitat.has(cell) { return :off_habitat }
  @ruling(@answer(cell), sighting.date, () => not @meets_larger_minimum(cell))
}

// `must_wait` says whether the area is held back while the sighting is recent.
inline fn Judge.ruling(self, answer: Answer, seen: Date, must_wait: fn() -> Bool) -> Ruling {
  match answer {
    :shown(area) => {
      until =
        seen.plus_days(@terrain.recent.days) else panic("a sighting isn't dated in the far future")
      if @today < until and must_wait() { :delayed(area, until) } else { :shown(area) }
    }
    :withheld(danger) => :withheld(danger)
    :outside => panic("a covered cell is in the region")
  }
}

// All that a review needs to know of a sighting. `left_in_square` is as in an Inspection.
pub data Finding { cell: Cell, ruling: Ruling, warning: Area?, left_in_square: Int }

// Judges the sightings together. The grant has to cover them all.
pub fn Judge.find_all(self, sightings: [Sighting]) -> List<Finding> {
  claim result.size == sightings.size
  claim every at, finding in result { @finds(sightings[at], finding) }

  cells = sightings.map(sighting => @covered_cell(sighting) else panic("the grant covers it"))
  inspections = @terrain.blurrer().inspect(@granted, @terms.lens, cells)
  clearances = @clear_all(sightings)
  List.filled_by(sightings.size, at => {
    inspection = inspections.get(cells[at]) else panic("it was asked about")
    @finding(sightings[at], cells[at], inspection, clearances[at])
  })
}

fn Judge.finding(
  self,
  sighting: Sighting,
  cell: Cell,
  inspection: Inspection,
  clearance: Clearance?,
) -> Finding {
  proved require @covered_cell(sighting) == cell, @leaves_in_square(cell, inspection.left_in_square)
  proved require if @answer(cell) returns alone { alone == inspection.answer }
  proved require if @clearance(sighting) returns alone { alone == clearance }
  claim @finds(sighting, result)

  ruling = if @terrain.habitat.has(cell) {
    @ruling(inspection.answer, sighting.date, () => clearance?.must_wait == true)
  } else {
    Ruling.off_habitat
  }

  warning = if @is_recent(sighting.date) { clearance?.warning } else { none }
  Finding { cell, ruling, warning, left_in_square: inspection.left_in_square }
}

// It's what judging the sighting alone would find.
pub spec fn Judge.finds(self, sighting: Sighting, finding: Finding) -> Bool {
  @covered_cell(sighting) == finding.cell
    and @leaves_in_square(finding.cell, finding.left_in_square)
    and if @clearance(sighting) returns _
        and @rule_on(sighting) returns ruling
        and @warning_area(sighting) returns warning {
          ruling == finding.ruling and warning == finding.warning
        }
}

pub spec fn Judge.leaves_in_square(self, cell: Cell, left: Int) -> Bool {
  @terrain.blurrer().leaves_in_square(@granted, @terms.lens, cell, left)
}

// What the grant shows of each sighting, in a form that's true on any day.
pub fn Judge.clear_all(self, sightings: [Sighting]) -> List<Clearance?> {
  claim result.size == sightings.size
  claim every at, together in result {
    if @clearance(sightings[at]) returns alone { together == alone }
  }

  cells = sightings.filter_map(sighting => @habitat_cell(sighting))
  (blurrer, larger) = (@terrain.blurrer(), @terrain.recent.minimum_cells)
  found = if @terms.has_warnings {
    blurrer.warned_clearances(larger, @granted, @terms.lens, cells)
  } else {
    blurrer.clearances(larger, @granted, @terms.lens, cells)
  }

  sightings.map(sighting => found.get(try @habitat_cell(sighting)) else panic("it was asked about"))
}

// The same for one sighting. promises.stet proves that it agrees with `rule_on` and
// `warning_area` from then on.
pub fn Judge.clearance(self, sighting: Sighting) -> Clearance? {
  cell = try @habitat_cell(sighting)
  (blurrer, larger) = (@terrain.blurrer(), @terrain.recent.minimum_cells)
  if @terms.has_warnings {
    blurrer.warned_clearance(larger, @granted, @terms.lens, cell)
  } else {
    blurrer.clearance(larger, @granted, @terms.lens, cell)
  }
}

fn Judge.habitat_cell(self, sighting: Sighting) -> Cell? {
  cell = try @covered_cell(sighting)
  if @terrain.habitat.has(cell) { cell } else { none }
}

pub fn Judge.is_recent(self, seen: Date) -> Bool {
  @today.day_number() < seen.day_number() + @terrain.recent.days
}

pub fn Judge.answer(self, cell: Cell) -> Answer {
  @terrain.blurrer().answer(@granted, @terms.lens, cell)
}

pub fn Judge.warning(self, cell: Cell) -> Area? {
  @terrain.blurrer().warning(@terrain.recent.minimum_cells, @granted, @terms.lens, cell)
}

pub fn Judge.meets_larger_minimum(self, cell: Cell) -> Bool {
  @terrain.blurrer().also_meets(@terrain.recent.minimum_cells, @granted, @terms.lens, cell)
}

// It judges by one of the organization's stored grants, and counts all of them.
pub spec fn Judge.is_for(self, state: State, name: Text) -> Bool {
  state.lenses(name) returns _ and @granted == state.lenses(name) and any number: Int {
    state.grants.row((name, number)) is some(grant) and grant.terms == @terms
  }
}
