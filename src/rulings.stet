// What one grant does with one sighting. Recipients' replies and the steward's review both come
// from here, so they always agree.
import ./blur { Danger, Lens }
import ./geometry { Area, Cell }
import ./state { Sighting, Terms }
import ./survey { Terrain }

pub type Ruling = shown(Area) | withheld(Danger) | off_habitat

// `granted` is what `State.lenses` returns for the grant's organization.
pub data Judge { terrain: read Terrain, granted: List<Lens>, terms: Terms }

// Returns the sighting's cell, if the grant's period and region cover it.
pub fn Judge.covered_cell(self, sighting: Sighting) -> Cell? {
  cell = try @terrain.cell_at(sighting.place)
  if @terms.period.has(sighting.date) and @terms.lens.region.has(cell) { cell } else { none }
}

// Returns none if the grant doesn't cover the sighting.
pub fn Judge.rule_on(self, sighting: Sighting) -> Ruling? {
  // A sighting is only shown if the grant covers it, and then by the blur that blur_laws.stet is
  // about.
  claim if result is some(:shown(area)) {
    @terms.period.first_day <= sighting.date <= @terms.period.last_day
      and @terrain.cell_at(sighting.place) is some(cell)
      and @terms.lens.region.has(cell)
      and @terrain.habitat.has(cell)
      and @terrain.blurrer().answer(@granted, @terms.lens, cell) == :shown(area)
  }

  cell = try @covered_cell(sighting)

  // The cuts only count habitat, so nothing would keep grants from closing in on another cell.
  if not @terrain.habitat.has(cell) { return :off_habitat }
  match @terrain.blurrer().answer(@granted, @terms.lens, cell) {
    :shown(area) => :shown(area)
    :withheld(danger) => :withheld(danger)
    :outside => panic("a covered cell is in the region")
  }
}
