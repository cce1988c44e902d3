// What one grant does with sightings, as the server works it out. The clerk calls `clear_all` and a
// review calls `find_all`. Their claims say that each sighting gets what rulings_model.stet gives
// it alone, so recipients' replies and the steward's review agree.
part rulings_model

import time { Date }
import ./blur { Answer, Clearance, Danger, Inspection, Lens }
import ./calendar
import ./geometry { Area, Cell }
import ./state { Sighting, State, Terms }
import ./survey { Terrain }

pub type Ruling = shown(Area) | delayed(Area, until: Date) | withheld(Danger) | off_habitat

// Other modules can only get one from `Judge.new`, so they can't leave out an earlier grant.
pub type Judge {
  pub readonly terrain: read Terrain,
  pub readonly granted: List<Lens>,
  pub readonly terms: Terms,
  pub readonly today: Date,
}

// The terms are those of one of the organization's grants, or of one that it might be given next.
pub fn Judge.new(state: State, terrain: Terrain, name: Str, terms: Terms, now: Moment) -> Judge {
  from terrain

  Judge { terrain, granted: state.lenses(name), terms, today: calendar.date_at(now) }
}

// Returns the sighting's cell, if the grant's period and region cover it.
pub fn Judge.covered_cell(self, sighting: Sighting) -> Cell? {
  cell = try @terrain.cell_at(sighting.place)
  if @terms.period.has(sighting.date) and @terms.lens.region.has(cell) { cell } else { none }
}

// `must_wait` says whether the area is held back while the sighting is recent.
inline fn Judge.ruling(self, answer: Answer, seen: Date, must_wait: fn() -> Bool) -> Ruling {
  match answer {
    :shown(area) => {
      until =
        seen.plus_days(@terrain.recent.days) else panic("a sighting isn't dated in the far future")
      if @today < until and must_wait() { :delayed(area, until) } else { :shown(area) }
    }
    :withheld(danger) => :withheld(danger)
    :outside => panic("a covered cell is in the region")
  }
}

// All that a review needs to know of a sighting. `left_in_square` is as in an Inspection.
pub data Finding { cell: Cell, ruling: Ruling, warning: Area?, left_in_square: Int }

// Judges the sightings together. The grant has to cover them all.
pub fn Judge.find_all(self, sightings: [Sighting]) -> List<Finding> {
  claim result.size == sightings.size
  claim every at, finding in result { @finds(sightings[at], finding) }

  cells = sightings.map(sighting => @covered_cell(sighting) else panic("the grant covers it"))
  inspections = @terrain.blurrer().inspect(@granted, @terms.lens, cells)
  clearances = @clear_all(sightings)
  List.filled_by(sightings.size, at => {
    inspection = inspections.get(cells[at]) else panic("it was asked about")
    @finding(sightings[at], cells[at], inspection, clearances[at])
  })
}

fn Judge.finding(
  self,
  sighting: Sighting,
  cell: Cell,
  inspection: Inspection,
  clearance: Clearance?,
) -> Finding {
  proved require @covered_cell(sighting) == cell, @leaves_in_square(cell, inspection.left_in_square)
  proved require if @answer(cell) returns alone { alone == inspection.answer }
  proved require if @clearance(sighting) returns alone { alone == clearance }
  claim @finds(sighting, result)

  ruling = if @terrain.habitat.has(cell) {
    @ruling(inspection.answer, sighting.date, () => clearance?.must_wait == true)
  } else {
    Ruling.off_habitat
  }

  warning = if @is_recent(sighting.date) { clearance?.warning } else { none }
  Finding { cell, ruling, warning, left_in_square: inspection.left_in_square }
}

// What the grant shows of each sighting, in a form that's true on any day.
pub fn Judge.clear_all(self, sightings: [Sighting]) -> List<Clearance?> {
  claim result.size == sightings.size
  claim every at, together in result {
    if @clearance(sightings[at]) returns alone { together == alone }
  }

  cells = sightings.filter_map(sighting => @habitat_cell(sighting))
  (blurrer, larger) = (@terrain.blurrer(), @terrain.recent.minimum_cells)
  found = if @terms.has_warnings {
    blurrer.warned_clearances(larger, @granted, @terms.lens, cells)
  } else {
    blurrer.clearances(larger, @granted, @terms.lens, cells)
  }

  sightings.map(sighting => found.get(try @habitat_cell(sighting)) else panic("it was asked about"))
}

fn Judge.habitat_cell(self, sighting: Sighting) -> Cell? {
  cell = try @covered_cell(sighting)
  if @terrain.habitat.has(cell) { cell } else { none }
}

pub fn Judge.is_recent(self, seen: Date) -> Bool {
  @today.day_number() < seen.day_number() + @terrain.recent.days
}

// It judges by one of the organization's stored grants, and counts all of them.
pub spec fn Judge.is_for(self, state: State, name: Text) -> Bool {
  state.lenses(name) returns _ and @granted == state.lenses(name) and any number: Int {
    state.grants.row((name, number)) is some(grant) and grant.terms == @terms
  }
}
