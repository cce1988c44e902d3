// What one grant does with one sighting. Recipients' replies and the steward's review both come
// from here, so they always agree.
import time { Date }
import ./blur { Danger, Lens }
import ./geometry { Area, Cell }
import ./state { Sighting, Terms }
import ./survey { Terrain }

pub type Ruling = shown(Area) | delayed(Area, until: Date) | withheld(Danger) | off_habitat

// `granted` is what `State.lenses` returns for the grant's organization.
pub data Judge { terrain: read Terrain, granted: List<Lens>, terms: Terms, today: Date }

// Returns the sighting's cell, if the grant's period and region cover it.
pub fn Judge.covered_cell(self, sighting: Sighting) -> Cell? {
  cell = try @terrain.cell_at(sighting.place)
  if @terms.period.has(sighting.date) and @terms.lens.region.has(cell) { cell } else { none }
}

// Returns none if the grant doesn't cover the sighting.
pub fn Judge.rule_on(self, sighting: Sighting) -> Ruling? {
  // A sighting is only shown if the grant covers it, and then by the blur that blur_laws.stet is
  // about.
  claim if result is some(:shown(area)) {
    @terms.period.first_day <= sighting.date <= @terms.period.last_day
      and @terrain.cell_at(sighting.place) is some(cell)
      and @terms.lens.region.has(cell)
      and @terrain.habitat.has(cell)
      and @terrain.blurrer().answer(@granted, @terms.lens, cell) == :shown(area)
  }

  cell = try @covered_cell(sighting)

  // The cuts only count habitat, so nothing would keep grants from closing in on another cell.
  if not @terrain.habitat.has(cell) { return :off_habitat }
  match @terrain.blurrer().answer(@granted, @terms.lens, cell) {
    :shown(area) => if @wait(sighting.date, cell) is some(until) {
      :delayed(area, until)
    } else {
      :shown(area)
    }
    :withheld(danger) => :withheld(danger)
    :outside => panic("a covered cell is in the region")
  }
}

// Returns the date on which a sighting stops being recent, if it can't be shown before then.
fn Judge.wait(self, seen: Date, cell: Cell) -> Date? {
  recent = @terrain.recent
  until = seen.plus_days(recent.days) else panic("a sighting isn't dated in the far future")
  if @today >= until
      or @terrain.blurrer().also_meets(recent.minimum_cells, @granted, @terms.lens, cell) {
    return none
  }

  until
}
